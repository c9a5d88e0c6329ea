# Reviews

## 2027-01-08, of 7f77111

**No bug was found.** All of this was tried on the built page, in Chromium:

- 150 random plans with kept parts, through "Skip the intros", a suggestion and another skip. The card's intervals,
  turn and song, the kept parts, the silence and the skipped fades all agreed with a separate model.
- A half-typed field followed by a click, a drag or Undo; the fade controls by mouse, keys and touch; odd times,
  titles and pasted lines; a phone's screen; and the print layout in dark mode.
- WAV files of 8 to 32 bits, 8 to 192 kHz and 1 to 8 channels, one cut short, and a silent MP3. A file added twice,
  changed or deleted on disk afterward, or replaced and brought back by Undo with a second tab open. Edits while
  files were being read, a mix canceled and saved again, and plain http. The mixes were read back.
- 60 songs with 480 switches. No suggestion took over 1.2 seconds.

Not tried: real music in compressed formats, other browsers, and a mix of 75:00.

### For the owner to decide

README.md allows each of these, or names the gap. Each was seen, and the likeliest to hurt come first.

1. **With plenty of songs, "Suggest a fit" often leaves a run without a lively one.** Take "First steps", 10 seconds
   of leeway, and 60 songs of 3:30 that go calm, steady, lively in turn. "16 of 16" and "100%" is easy by hand. Of 28
   first presses, 5 reached that, and 17 gave 75% or 87%. More presses can stay at "15 of 16" and "87%" and change
   nothing, with 13 lively songs spare. With 24 such songs, 8 of 20 first presses gave 87%.
2. **A suggestion can make a mix too long to save.** Take "Nearly there", a calm song of 5:30, a lively one of 25:00,
   and last a calm one of 60:00 that she has trimmed to 0:00–5:00. The mix is 35:30. Either kind of suggestion plays
   the last song whole, and "Save the mix" is then disabled: "This mix would be 90:00". She has to trim it again.
3. **If the saved plan can't be read, one edit costs her every stored file.** Cut the saved text short, press "Suggest
   a fit" on the sample that appears, and reload. Her files are deleted, though a copy of the old text is kept. The
   warning doesn't say that an edit will do this. No ordinary use was found that makes a plan unreadable.
4. **A suggestion can move a kept part to after she's home.** In the ticket's plan, keep 0:00–2:50 of C, which she
   then hears whole. "Suggest a fit" moved C to 4:00 of a 5:00 trip. Only a note in "Your songs" says so.
5. **Any suggestion that changes the plan brings the intros back, without saying so.** Fit the sample, skip the intros,
   change the warm-up to 4:00 and press "Fit fades only". All four lively songs start at 0:00 again.
6. **A run typed as "90" becomes 90:00,** with no question, though a ready-made workout speaks of "90-second runs".
7. **A file that the browser has lost unnoticed becomes a second song if she adds it again.** The first then says
   "No file", and the new one is a steady spare. Had the page noticed first, the file would have gone to its song.
8. **A file with 3 or 8 channels loses its center,** where the singing usually is. One that had sound only there was
   taken without a warning, and was silence in the mix.
9. **Without https, opening a second tab deletes a file that Undo needs.** Remove a song, open another tab, and press
   Undo in the first. The song comes back with "No file".

### What's called proved

In a scratch copy, five slips were made at once, and the claims of wav, plan, song, outing, suggest and mix were all
still proved. They were: every call silent (`calls_at` in wav.stet), all music silent (`level_at`), a file going to a song
of another title (`awaits_file`), a file refused though it cuts no kept part (`can_have_length`), and only lost
files counting as present (`has_file`). The committed code has none of these slips.

## 2027-01-08, second review, of ef7e8c5

**One bug was found.** This review looked where the first didn't, on the built page in Chromium.

### Bug: an audiobook among her files crashes the tab, and none of the files is added

- **Input.** Press "Remove all". Then give "Add music files" three MP3s at once: a song of 3:20, a file of 10 hours
  (44,100 Hz, stereo, 64 kbit/s, 287 MB), and a song of 3:00. She could do this by choosing all that's in a folder.
  To make the long one, repeat 1,378,125 times a silent frame of 208 bytes: `FF FB 50 00`, and then zeros.
- **Right answer.** Both songs are added, and she's told "Book.mp3 wasn't added. It's longer than 60:00." README.md says
  that a file outside 0:10 to 60:00 is refused with its name and the reason, and that "The rest are still added".
  "Limits" warns of the memory that a phone needs for an hour's file, but not of a crash on one that's to be refused.
- **What it did.** After 43 seconds the tab crashed, having taken 14 GB, with 10 GB of the computer's still free. On
  reopening the page, neither song was there, and Undo was empty, so the removed songs were gone for good. A file of
  10 hours at 128 kbit/s crashed it too.
- Shorter files were rightly refused, but at a cost that a smaller computer may not bear: 4 GB for 90 minutes, 6 GB
  and 21 seconds for 4 hours, and 12 GB and 38 seconds for 8 hours.

### What else was tried

- FLAC of 16 and 24 bits, Ogg Opus, two Oggs chained, WebM, MP4 and a video, each with a tone that tells its second,
  which was read back from the mix. Damaged files, a silent MP3 with a 2 MB tag, and a dropped folder.
- A mix of 75:00 saved four times running, and one of 30:02 twelve times in a private session.
- 270 random plans in which all, some or none of the songs had files, or had lost them, each through three presses
  of the fitting buttons. Silence, the song at the turn and the kept parts obeyed the rules. In 69 of their mixes,
  every second's call, song and fade agreed with a separate model. With 60 songs, 480 switches and only some files,
  no suggestion took over 1.5 seconds.
- 1,800 random steps of mouse, keys and files across two tabs, with keys pressed in mid-drag. There was no error,
  and the songs, rounds and editor always showed the saved plan.
- Typing during the preview or as a file arrives, a frozen tab, full storage, odd titles, and a card of four pages.

Not tried: other browsers, a real phone, AAC, and MP3s that have sound in them.

### For the owner to decide

README.md allows each of these, or is silent. Each was seen, and the likeliest to hurt come first.

1. **The card can tell her to turn during a song that doesn't exist.** On a first visit, add three files and press
   "Suggest a fit". The card said "Turn around during Neon Shoelaces", a sample song, which is silence in the mix.
   "These songs are made up" has gone by then. She still gets "No file", the question on saving, and the Turn call.
2. **A song that's kept to its end can refuse its own file.** Type a song of 3:24, keep 0:00–3:24, and add its file of
   3:23.7. It's refused: "It's so short that it would cut a kept part." She has to stop keeping it, and mark it again.
3. **Removing songs frees no storage until she reloads, and she isn't told so.** With storage full, "Remove all" and
   add a file. It still says only "This browser couldn't store it." After a reload, it worked within a minute.
4. **A reload while files are being read drops the whole batch,** even those already read, and the page doesn't ask
   first. It drops a mix that's being saved in the same way.
5. **A pasted line with the energy before the length is misread without a word.** "Song lively 3:24" becomes a steady
   song called "Song lively", which a file named "Song" then wouldn't find.
6. **Correcting a mistyped length can lose a trim.** Take a song of 3:00 that plays 0:05–1:05, and type a length of
   0:30 and then 3:00. It now plays 0:05–3:00.
