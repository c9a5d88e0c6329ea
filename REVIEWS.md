# Reviews

## 2027-01-08, of 7f77111

**No bug was found.** All of this was tried on the built page, in Chromium:

- 150 random plans with kept parts, through "Skip the intros", a suggestion and another skip. The card's intervals,
  turn and song, the kept parts, the silence and the skipped fades all agreed with a separate model.
- A half-typed field followed by a click, a drag or Undo; the fade controls by mouse, keys and touch; odd times,
  titles and pasted lines; a phone's screen; and the print layout in dark mode.
- WAV files of 8 to 32 bits, 8 to 192 kHz and 1 to 8 channels, one cut short, and a silent MP3. A file added twice,
  changed or deleted on disk afterward, or replaced and brought back by Undo with a second tab open. Edits while
  files were being read, a mix canceled and saved again, and plain http. The mixes were read back.
- 60 songs with 480 switches. No suggestion took over 1.2 seconds.

Not tried: real music in compressed formats, other browsers, and a mix of 75:00.

### For the owner to decide

README.md allows each of these, or names the gap. Each was seen, and the likeliest to hurt come first.

1. **With plenty of songs, "Suggest a fit" often leaves a run without a lively one.** Take "First steps", 10 seconds
   of leeway, and 60 songs of 3:30 that go calm, steady, lively in turn. "16 of 16" and "100%" is easy by hand. Of 28
   first presses, 5 reached that, and 17 gave 75% or 87%. More presses can stay at "15 of 16" and "87%" and change
   nothing, with 13 lively songs spare. With 24 such songs, 8 of 20 first presses gave 87%.
2. **A suggestion can make a mix too long to save.** Take "Nearly there", a calm song of 5:30, a lively one of 25:00,
   and last a calm one of 60:00 that she has trimmed to 0:00–5:00. The mix is 35:30. Either kind of suggestion plays
   the last song whole, and "Save the mix" is then disabled: "This mix would be 90:00". She has to trim it again.
3. **If the saved plan can't be read, one edit costs her every stored file.** Cut the saved text short, press "Suggest
   a fit" on the sample that appears, and reload. Her files are deleted, though a copy of the old text is kept. The
   warning doesn't say that an edit will do this. No ordinary use was found that makes a plan unreadable.
4. **A suggestion can move a kept part to after she's home.** In the ticket's plan, keep 0:00–2:50 of C, which she
   then hears whole. "Suggest a fit" moved C to 4:00 of a 5:00 trip. Only a note in "Your songs" says so.
5. **Any suggestion that changes the plan brings the intros back, without saying so.** Fit the sample, skip the intros,
   change the warm-up to 4:00 and press "Fit fades only". All four lively songs start at 0:00 again.
6. **A run typed as "90" becomes 90:00,** with no question, though a ready-made workout speaks of "90-second runs".
7. **A file that the browser has lost unnoticed becomes a second song if she adds it again.** The first then says
   "No file", and the new one is a steady spare. Had the page noticed first, the file would have gone to its song.
8. **A file with 3 or 8 channels loses its center,** where the singing usually is. One that had sound only there was
   taken without a warning, and was silence in the mix.
9. **Without https, opening a second tab deletes a file that Undo needs.** Remove a song, open another tab, and press
   Undo in the first. The song comes back with "No file".

### What's called proved

In a scratch copy, five slips were made at once, and the claims of wav, plan, song, outing, suggest and mix were all
still proved. They were: every call silent (`calls_at` in wav.stet), all music silent (`level_at`), a file going to a song
of another title (`awaits_file`), a file refused though it cuts no kept part (`can_have_length`), and only lost
files counting as present (`has_file`). The committed code has none of these slips.
