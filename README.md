# Run Walk Playlist Fitter

A page for a beginner who's training for five kilometers, and would like the music to tell her when
to run. It lines up her intervals with song changes, and finds when to turn around to finish at home.

It's written in Stet, whose pages are experimental. It has only been tried in Chromium.

    stet run --watch    # serves it at http://127.0.0.1:8080, and needs Node 22.15 or later
    stet prove          # proves the claims
    stet test           # runs the tests, for which it needs Chromium
    stet test --scripts # also drives the built page, on a real clock
    stet release        # writes the site to site/dist

    stet build && SITE=site/tmp/site slow/largest_mix.mjs  # saves the largest mix, in a minute or so

## Using it

1. Enter your intervals or pick a ready-made workout, and give your two paces.
2. **Add music files**, and give each song its energy. Or type songs, one at a time or as a pasted list.
3. Click a song, and drag across its bars to mark any part that you want to keep.
4. Press **Suggest a fit** for an order and fade points, or **Fit fades only** to keep your order.
   Or do it by hand: drag a song to move it, and its right edge to trim it. Then **Skip the intros** to start
   the lively songs on the beat. Undo takes back the last 200 edits, until the page is reloaded or another
   tab changes the plan.
5. **Preview** the trip, and print or copy the pocket card, which names the song at the turnaround.
6. **Save the mix**, which has your songs and a call for each run, walk, turn and home. Press play at your door.

The plan and the files are kept in the browser. The card also lists the fade points, to set in another
player. The bars on a song show only its energy, and aren't its real waveform.

## The rules, and what's proved

The proofs cover the times, songs and samples that the page works out. They don't cover what it draws, saving
and reloading, or whether it ever stops with an error. "What's only tested", below, has more.

A *switch* is a change between running and walking. A *song change* is a second at which one song ends and
another starts, so the end of the last song isn't one. A *spare* is a song that would start once she's home.

**Fitting the music never lengthens a run or shortens a walk.** It's proved that:

- Before any fitting, her intervals are just what she entered, and runs and walks alternate (`workout.stet`).
- A run may end early, or a walk late, but only to meet a song change, and by no more than the leeway she
  chose. A run keeps at least three quarters of its time. No switch is moved off a song change, or past
  one (`nudge.stet`, `outing.stet`).
- The timeline and the card are given those same intervals, end to end from 0:00. The card's lines
  are in order of time, and call a run or a walk as each starts, and at no other time
  (`outing.stet`, `card.stet`).

**No song is trimmed inside a part marked to keep.** It's proved that:

- Every kept part lies between its song's fade points, whatever has been done to the song.
  A fade that's allowed goes just where she asks (`song.stet`).
- No edit loses a song or a kept part, except "Stop keeping", removing songs, Undo and Redo. For a drag,
  that's checked on every call (`editor.stet`, `app.stet`).
- "Stop keeping" leaves the song's other kept parts and its fades alone (`song.stet`).
- A song that she moves lands where she put it, and the others keep their order. Adding, removing or
  editing one song changes no other (`plan.stet`).
- The songs play in her order, back to back from 0:00, each from its fade-in to its fade-out. The card
  lists each one at its start, and leaves out only the spares (`outing.stet`, `card.stet`).

**Removing the made-up songs never removes or changes one of hers.** It's proved that:

- Just the songs that have a sample song's title and length, and were never given a file, are removed. The
  rest stay as they were, in their order, and so do the workout, paces and leeway (`plan.stet`).

**The turnaround falls at half the planned distance, allowing for both paces.** The turn is on a
whole second. It's proved that:

- The way out and the way back differ by at most one second's travel at her faster pace. The dot's share
  of the trip is measured in the same way (`route.stet`, `outing.stet`).
- The card calls the turn at that second, and home at the end, and at no other time. Its
  headline names the song that's playing at the turn, the time on her watch, and how long the song has
  been on. If the music has run out, it gives just the time (`card.stet`, `clock.stet`).

**A suggestion only reorders and trims, and never adds silence before she's home.** So music that lasted
still lasts, even if fewer switches fall on a song change. Unless she has enough songs, as below, that a
suggestion is a good fit is only tested.

It's proved that a suggestion loses no song or kept part, and leaves the workout, paces and leeway alone, and
that "Fit fades only" keeps her order. The rules below are checked on every call, and it's proved that a fit
that breaks one is dropped (`suggest.stet`, `outing.stet`):

- She has no more seconds without a song than she had. If a song was playing at the turn, one still is.
- Once any song has its file, the same goes for her mix, in which a song with no file is silence.
- **If she could save her mix, she still can.** For that alone, the song that's playing as she gets home is
  trimmed, if it would run past 75:00. That no other song is trimmed for this is proved (`overrun.stet`).
- If only some songs have files, "Suggest a fit" leaves no more silence in her mix than the *plain order*
  would: those songs first and then the rest, each group in her order, and all played whole but for that trim.
  Where the plain order would break one of the three rules above, they win, and how near the suggestion comes
  is only tested.

Telling which songs have their files is only tested, and is done afresh for each suggestion.

**With enough songs, "Suggest a fit" cues every switch and gives all her running a lively song,** with no
silence on the card or in her mix. That holds for every press, in a workout of up to 70:00 with no interval
under 0:10.

- A song counts if it lasts 3:00 or more, has no kept part and, once any song has its file, has its own.
- Each interval needs one for each 3:00, or part of that. Runs need lively songs, and walks need the others.

That's proved of the songs and intervals that a suggestion comes to, whatever the search does (`suggest.stet`,
`flaws.stet`). Telling whether she has enough, and showing the result as "100%", are only tested.

**Skipping the intros moves no song change, no switch and no turn.** It's proved that:

- Every song starts and ends when it did, and the intervals, the turn and the scores are the same.
  Skipping twice is the same as skipping once (`intros.stet`).
- Only the fades of the lively songs on the card change, and the count is of the songs that changed (`intros.stet`).
- A fade-in before 0:20 moves to 0:20. It stops sooner only at a kept part, or when the fade-out reaches the
  song's end. Any other fade-in stays where it is (`song.stet`).

**The score, the timeline and the card agree on which switches have a song change.** It's proved that:

- The score counts just those switches, the timeline is told to mark just those, and only those name a song
  on the card (`fit.stet`, `outing.stet`, `card.stet`).

**The mix follows the card: each call at its second, and each song from its own file.** What belongs in each
second is proved. Making the sound is only tested: fetching and decoding her files, turning them into 16-bit
samples, sounding the calls, and joining the seconds into one file. It's proved that:

- Each call on the card is due at its second, for as long as it lasts, and no other call is. The mix ends just
  when the calls and the card's songs have finished (`mix.stet`).
- Each second of a song on the card is given that song's file and the right second of it. No other second is
  given music (`mix.stet`).
- Every second of the mix lasts exactly a second, whatever is in the file, so no file can move a call (`wav.stet`).
- A song is faded only in the two seconds inside a trimmed end, and never in a kept part (`song.stet`, `mix.stet`).
- Outside a fade, the music's volume is left alone, but it drops to a quarter under a call, even in a kept part.
  The 10 milliseconds on either side of a call are only tested. Under a call, no music is above a quarter of
  full volume (`wav.stet`).
- Trimming, keeping, moving and suggestions leave each song its file (`song.stet`, `plan.stet`, `suggest.stet`).

**Adding a file never loses a song or a kept part.** It's proved that:

- A file that's taken adds one song or changes one, which keeps its title, energy and kept parts. A file that's
  refused changes nothing (`plan.stet`).

Finding the song by its title, and refusing a file only for the reasons in "Her files", are only tested.

## Other rules

- Unless she has enough songs, a suggestion may give up some lively running for a better fit overall.
- If she has enough and the search still misses, each interval is shared evenly among its songs. They're taken
  in her order, but calm ones before steady ones. A workout with no running shows "0%", whatever the songs.
- If every song has its file, or none does, files make no difference to a suggestion.
- The end of the last song cues nothing, since silence could as well be a flat battery. So no suggestion
  trims that song to meet a switch.
- A song that's trimmed so that the mix can be saved ends at 75:00. If she's home less than her leeway before
  74:58, it ends at her door, since a song change just after would draw out her last walk. If her mix was
  already too long to save, no song is trimmed for that.
- The scores, the timeline and the card count a song that has no file like any other, since she may use
  another player. Within the limits on silence, a suggestion judges a fit in the same way. So "Suggest a fit"
  may lower the scores to fill her mix, and "Fit fades only" needn't shorten a silence that she has.
- A suggestion replaces her trims, even on spares. She has kept parts and Undo.
- **Not every song change is a switch.** A lively song may start during a walk, so she should go by
  the calls or the card, and not run whenever she hears one.
- "Keep" only means that no fade cuts the part, and a suggestion doesn't favor such songs. In "Your
  songs", each song with a kept part that ends after she's home says "You'll be home before a kept
  part ends". That includes spares. A part that ends just as she's home gets no note. Which
  songs have such a part is proved (`outing.stet`), and drawing the note is tested.
- A time on the ruler is left out if there isn't room for all of it before the timeline ends. Scrolling
  still slides times in and out of view, like the rest of the timeline.
- A press on a fade's handle changes nothing until the pointer has gone 4 pixels sideways. From then
  on it's a drag. That goes for the timeline, and for the thumbs in a song's editor.
- In a pasted list, the title, length and energy are separated by spaces, no-break spaces, tabs,
  commas, semicolons, bars, hyphens, en dashes or em dashes. Inside a title they stay.
- "90" is ninety minutes, and a pace of "7.50" is 7:50.

## Skipping the intros

- An intro is a song's first 20 seconds. "Skip the intros" changes each lively song on the card whose fade-in
  is before 0:20, with or without a file. The fade-in moves to 0:20, and the fade-out moves later by just as much.
- If the song ends too soon for that, both move only until the fade-out is at its end.
- **A kept part outranks the skip.** If one starts before 0:20, both fades move only until the fade-in reaches
  it. So a song that's kept from its fade-in stays as it is.
- Calm and steady songs, spares and the order are left alone. No song change, switch, turn or score moves, and
  a second press changes nothing.
- The page counts each song that changed at all, or says that none did. A press is one step of Undo, or none
  if nothing changed. The button is disabled when "Fit fades only" is.
- These are ordinary trims, which a later suggestion may replace.

## The made-up songs

- A first visit shows twelve sample songs. A song is made up if it has one's exact title and length, and hasn't
  been given a file. One whose file is lost is still hers, even if she then types its length.
- While she has any, "Your songs" counts them, beside "Remove the made-up songs", which is one step of Undo.
- While any is on the card, the same count and button are above it, though not printed or copied.
  Suggestions treat these songs like any others.

## Her files

- "Add music files" takes several at once, as one step of Undo. A file's title is its name without
  the extension, and its length is rounded down to a second. It goes to the first song of that title,
  in any case, that has no file, or else becomes a new steady song. A song's editor can choose or
  replace its file, whatever the name.
- The song takes the file's length, as when she corrects one, and she can no longer type another.
- A file is refused, with its name and the reason, if it's unreadable, is outside 0:10 to 60:00, would
  be a 61st song, can't be stored, or would cut a kept part. The rest are still added.
- **A file is first taken at its word.** One that says it lasts over 61:00 is refused at once, unread, even if
  that's untrue. One that doesn't say is refused unread if it's over 60 MB. Any other is decoded, and its real
  length decides. Files that are refused unread are listed first, since they don't wait for the others.
- Files stay in her browser, and follow their songs through renaming, suggestions, Undo and reloads.
  Those that no song uses are deleted as the page opens, unless a tab that's still open has had them,
  since its Undo could bring them back. None is deleted while the saved plan can't be read.
- Once any song has a file, each one without says "No file". So does one whose file the browser has
  lost. That song is then like any other without a file: it takes a file of its title, or a typed length.

## The mix

- "Save the mix" shows its length and size, and downloads one WAV (44,100 Hz, 16-bit stereo) of the plan
  as it was when she pressed. It has progress and Cancel. An empty workout, or a mix over 75:00, is refused.
- Each song on the card plays at its time there, from its fade-in to its fade-out, even past her door.
  Spares are left out. The mix ends when the music and the calls have both finished.
- A trimmed end fades evenly over the 2 seconds inside it, or over less, to stay out of a kept part. An
  untrimmed end has no fade.
- She's told which songs on the card have no file, and may go ahead. They're silence of the same length.
- Each Run, Walk, Turn and Home on the card gets a call that starts on its second, at a third of full
  volume. While any lasts, the music drops to a quarter, even in a kept part. Calls that overlap sound
  together. She can hear each one beside "Save the mix". Beeps, and the drop, are eased over 10 milliseconds.
- If a stored file can no longer be read, the mix stops and names the song. The file then counts as lost
  until the page is reloaded.

| Call | Sound | Lasts |
|-|-|-|
| Run | three beeps at 880 Hz | 1 second |
| Walk | one tone at 440 Hz | 1 second |
| Turn | six beeps at 1,320 Hz | 3 seconds |
| Home | one tone at 660 Hz | 2 seconds |

## Limits

- A reload loses text that's typed but not yet entered.
- A browser that's killed can lose the last minute of saves.
- The browser decodes a file whole, one at a time. That takes about 40 MB for each minute of it, so a phone
  may not manage a file of an hour. On a four-core computer, such a file held the page up for a second, and
  a mix of 75:00 took 35 seconds. The browser also has to hold the mix, which is up to 794 MB.
- A file of many hours still takes that memory, and can crash the tab, if it says that it's short, or says nothing
  and is 60 MB or less. If the browser won't tell a file's length within 5 seconds, the file has said nothing.
- Quadraphonic and 5.1 files are folded into stereo. Other surround files give their first two channels.
- Without https, tabs can't tell each other which files they hold. A second tab may then delete one that
  only the first tab's Undo has, and that song would say "No file".

## What's only tested

- That a switch does move onto a song change when one is in reach.
- That a suggestion leaves the last song whole, and the last one that has a file, if the mix has room.
- That the trim for 75:00 moves no switch and adds no silence, in a workout that ends with a walk.
- That no other second is nearer to halfway than the turn.
- That other suggestions are good. They come from a random search, which may miss the best fit. For three
  songs, it's compared with each order in which they play whole or to a switch and add no silence,
  both with no files and with only some.
- The copied card's text, the number of switches, the lively share, the silence that the page
  reports, the preview's readout and the timeline's scale. `journey.tests` follows the copied card a
  second at a time for generated plans, and holds it to the brief's three rules, and those figures to it.
- The words that report skipped intros, and the notices of made-up songs.
- That the card says which time to turn on, if the song at the turn has played before.
- That each control makes the edit that it should, the reading of times and pasted lists, that a
  saved plan comes back whole, Undo, and two tabs that edit at once or miss each other's saves.
- Reading a file's title and length, storing it, noticing that it's lost, and deleting unused ones. The
  page tests use WAV files alone. test/long_files.mjs adds silent MP3s and FLACs of up to ten hours, and
  checks that none which says it lasts for hours is decoded.
- The downloaded mix: its header, its tones, the evenness of a fade, its limit of 75:00, Cancel, and that it's
  of the plan as it was when she pressed. Page tests read its samples back, and slow/largest_mix.mjs does
  so for 60 files and 75:00.
- All that the page draws, including the dot's place on the trail and the distances in kilometers.
  Page tests read figures and positions back, and interrupt the drags that trim and keep.

## What's checked as it runs

- A saved plan is refused, with a warning, if a song is trimmed inside a kept part, or a time or a
  pace is out of range. If its songs' ids repeat, they're numbered afresh.
- An edit is refused, with a warning, if another tab has saved a plan that this one hasn't shown yet.
- A part to keep has to be inside its song, and a song's new length can't cut a kept part.

## Where the brief was silent

- The planned distance is that of the workout after its nudges, since that's the one she'll do.
- The warm-up and the cool-down are protected like any walk. Two walks in a row are one interval.
- Songs play once each, with no gap or overlap, and for at least ten seconds. Those that would start
  after she's home are spares. A suggestion doesn't cut the last song off at her door, unless the mix
  needs that, so a kept part may come after she's home.
- Keeping a part that was trimmed brings it back. A suggestion replaces trims that were made by hand.
- If the turn falls exactly on a song change, the card names the song that's starting.
- Songs with the same title, in any case, are one song to the card, which then says "the 2nd time".
- "3" means three minutes, and "3.05" means 3:05, for phones whose number pad has no colon.
- A file that's one sample short of a whole second gets that second, since Chromium drops a sample as it
  converts from 48,000 Hz. A file named only ".wav" has that as its title.
- The gaps in a call are as long as its beeps. A megabyte is a million bytes.
- A plan has up to 8 rounds and 60 songs. Distances are in kilometers.

## The code

In site/src, `rules/` has the types, functions and claims, `state/` has the plan that's being edited
and her files, and `views/` draws it. Tests and styles are beside the files that they're for.

It uses Stet's look, icons, extra/sortable, extra/undo, uploads' button and drop zone, and the widgets dialog, toasts, tooltips,
shortcuts and range_slider. It leaves out three parts that might seem to fit. uploads' list is for files
that are each sent to a server, and hers are added together as one edit. extra/data_table is for
rows to sort and filter, and the card is a short printed list in one order. extra/zoomable enlarges
both ways and pans by dragging, but the timeline only stretches in time, and a drag there moves a song.
