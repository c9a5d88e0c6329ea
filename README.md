# Run Walk Playlist Fitter

This page is for a beginner who's training for five kilometers, and would like the music to tell her
when to run. She enters her intervals, her two paces and her songs. The page lines up the intervals
with song changes, and finds when she should turn around to finish at home. She leaves with a pocket
card, and with a mix, which is one sound file that has her songs and calls each run and walk.

There's no server. Her plan and her music files stay in her browser.

## Running it

The page is written in Stet, whose pages are experimental, and it has only been tried in Chromium.
You need Stet and Node 22.15 or later. Run this in the project's folder, and then open
http://127.0.0.1:8080.

    stet run --watch

## An example

A first visit shows a sample plan, with paces of 7:30 running and 12:00 walking. This starts from
there, so use a private window if you've changed it.

1. In "Your songs", press **Remove the made-up songs**.
2. In "Your workout", press the **×** beside the first round. That leaves a walk of 5:00, two rounds
   of running 3:00 and walking 2:00, and a cool-down of 3:00. The trip is 1.80 km in 18:00.
3. Press **Paste a list**, paste these lines, and press **Add these songs**.

       Front Door 5:20 calm
       Uphill 3:30 lively
       Breather 2:40 calm
       Downhill 3:15 lively
       Last Corner 5:30 calm

4. Press **Fit fades only**. The scores become "4 of 4" and "100%". In this order the songs have just
   one best fit, so you'll always get this card. Press **Copy** to have it as text.

       Turn around during Breather
       1:00 after it comes on, at 9:00 on your watch.

       0:00 WALK Front Door (0:00–5:00)
       5:00 RUN Uphill (0:00–3:00)
       8:00 WALK Breather (0:00–2:00)
       9:00 TURN
       10:00 RUN Downhill (0:00–3:00)
       13:00 WALK Last Corner (0:00–5:30)
       18:00 HOME

5. "Your mix" now says "18:30, 196 MB". Press **Save the mix**. The page says "5 songs have no file",
   so press **Save it anyway**, and you get "Run walk mix.wav", with the calls and no music.

For a real run, use **Add music files** in place of the list, and give each song its energy. Click a
song and drag across its bars to keep a part that you love. **Suggest a fit** chooses an order as well
as the fades, or you can drag a song to move it, and its right edge to trim it. **Skip the intros**
starts the lively songs on the beat, and **Preview** shows the trip. Then print the card, and press
play at your door. The card also lists the fade points, if you'd rather set them in another player.

## What's proved, and what's only tested

The proofs cover the times, songs and samples that the page works out, for every plan. That takes in
the three rules of [SPEC.md](SPEC.md), which are in bold in the next three sections. Each section
below says which of its rules are proved, and names the files that have the claims.

No other rule is proved, and nor is it proved that the page never stops with an error. These jobs
are only tested:

- Drawing the page, such as the dot's place on the trail, the distances, the preview's readout and the
  timeline's scale. Page tests read the figures back, and interrupt the drags that trim and keep.
- Making the right edit for each control, reading what she types, Undo, saving and reloading, and
  coping with two tabs that edit at once or miss each other's saves.
- Writing the copied card, and working out the number of switches, the lively share and the silence
  that the page reports. `journey.tests` follows the card a second at a time for generated plans, and
  holds it to the three rules, and those figures to it.
- Finding a good fit, unless she has enough songs. The search is random, and may miss the best. For
  three songs, it's compared with each order in which they play whole or to a switch and add no
  silence, both with no files and with only some.
- Handling her files: reading, refusing, storing and deleting them, finding each one's song, and
  noticing that one is lost. Page tests use WAV files alone, and test/long_files.mjs adds silent MP3s
  and FLACs of up to ten hours.
- Making the mix's sound: decoding her files, turning them into 16-bit samples, sounding the calls and
  joining the seconds into one file. Page tests read the samples back, and slow/largest_mix.mjs does so
  for 60 files and 75:00.

## The rules

A *switch* is a change between running and walking. A *song change* is a second at which one song ends
and another starts. The end of the last song isn't one, since silence could as well be a flat battery.
A *spare* is a song that would start once she's home, and the others are *on the card*.

### The workout

It's proved that (`workout.stet`, `nudge.stet`, `outing.stet`):

- Before any fitting, her intervals are just what she entered. Two walks in a row are one interval, so
  runs and walks alternate.
- **Fitting the music never lengthens a run or shortens a walk,** even the warm-up or the cool-down.
- A run may end early, or a walk late, but only to meet a song change, and by no more than the leeway
  that she chose. A run keeps at least three quarters of its time. No switch is moved off a song change,
  or past one.
- The timeline and the card are given those same intervals, end to end from 0:00.

It's only tested that a switch does move onto a song change when one is in reach.

### Songs and kept parts

It's proved that (`song.stet`, `plan.stet`, `outing.stet`, `editor.stet`, `app.stet`):

- **No song is trimmed inside a part marked to keep,** whatever has been done to it. So keeping a part
  that was trimmed brings it back. A fade that's allowed goes just where she asks.
- The songs play once each, in her order, back to back from 0:00. Each plays from its fade-in to its
  fade-out, for at least ten seconds.
- No edit loses a song or a kept part, except "Stop keeping", removing songs, Undo and Redo. For a drag,
  that's checked on every call. "Stop keeping" leaves the song's other kept parts and its fades alone.
- A song that she moves lands where she put it, and the others keep their order. Adding, removing or
  editing one song changes no other.
- Trimming, keeping, moving and suggestions leave each song its file.

A part to keep has to be inside its song, and a song's new length can't cut one. Both are checked as
the page runs.

"Keep" only means that no fade cuts the part. A suggestion doesn't favor such songs, so the part may
come after she's home. "Your songs" then says "You'll be home before a kept part ends", even for a
spare, but not for a part that ends just as she's home. Which songs have such a part is proved.

The bars on a song show only its energy, and aren't its real waveform.

### The turn, the card and the scores

It's proved that (`route.stet`, `outing.stet`, `card.stet`, `clock.stet`, `fit.stet`):

- **The turnaround falls at half the planned distance, allowing for both paces.** That's the distance
  of the workout as it's fitted, since that's the one she'll do. The turn is on a whole second, and the
  ways out and back differ by at most one second's travel at her faster pace. The dot's share of the
  trip is measured in the same way.
- The card's lines are in order of time. They call each run and walk as it starts, the turn at its
  second and home at the end, and make no other call. They list each song at its start, but no spare.
- The headline names the song that's playing at the turn, the time on her watch, and how long the song
  has been on. On a song change, it names the song that's starting. If the music has run out, it gives
  just the time.
- The score, the timeline and the card agree on which switches have a song change. The score counts
  just those, the timeline is told to mark just those, and only those name a song on the card.

It's only tested that no other second is nearer to halfway, and that the headline says "the 2nd time"
if its song has played before. For that, songs with the same title, in any case, are one song.

Not every song change is a switch. A lively song may start during a walk, so she should go by the calls
or the card, and not run whenever she hears one.

The scores, the timeline and the card count a song that has no file like any other, since she may use
another player. A workout with no running shows "0%", whatever the songs.

### Suggestions

A suggestion only reorders and trims. It's proved that it loses no song or kept part, that it leaves the
workout, paces and leeway alone, and that "Fit fades only" keeps her order (`suggest.stet`). One that
changes the plan replaces her trims, even on spares, and so may bring back an intro that she had skipped.
She has kept parts and Undo.

These rules are checked on every call, and it's proved that a fit which breaks one is dropped:

1. She has no more seconds without a song than she had, even if fewer switches then fall on a song
   change. If a song was playing at the turn, one still is.
2. Once any song has its file, the same goes for her mix.
3. If she could save her mix, she still can.
4. If only some songs have files, "Suggest a fit" leaves no more silence in her mix than the *plain
   order* would. That has those songs first and then the rest, each group in her order, and all played
   whole but for the trim below. Where the plain order would break one of the first three rules, they
   win, and how near the suggestion comes is only tested.

Those rules come first, and within them a song that has no file is judged like any other. So "Suggest a
fit" may lower the scores to fill her mix, and "Fit fades only" needn't shorten a silence that she has.
If every song has its file, or none does, files make no difference. Telling which songs have theirs is
only tested, and is done afresh for each suggestion.

A suggestion leaves the last song whole, and doesn't trim it to a switch or cut it off at her door. The
same goes for the last one that has a file. That's only tested, and the trim below is the one exception.

**The trim for 75:00.** For rule 3 alone, the song that's playing as she gets home is trimmed if it would
run past 75:00, and it then ends there. If she's home less than her leeway before 74:58, it ends at her
door instead, since a song change just after would draw out her last walk. It's proved that no other song
is trimmed for this, and that none is if her mix was already too long to save (`overrun.stet`). It's only
tested that the trim moves no switch and adds no silence, in a workout that ends with a walk.

**Enough songs.** If she has enough, every press of "Suggest a fit" cues every switch and gives all her
running a lively song, with no silence on the card or in her mix. That's for a workout of up to 70:00,
with no interval under 0:10. Otherwise a suggestion may give up some lively running for a better fit overall.

- A song counts if it lasts 3:00 or more, has no kept part and, once any song has its file, has its own.
- Each interval needs one for each 3:00, or part of that. Runs need lively songs, and walks need the others.
- If the search misses such a fit, each interval is shared evenly among its songs. They're taken in her
  order, but calm ones before steady ones.

The promise is proved of the songs and intervals that a suggestion comes to, whatever the search does
(`suggest.stet`, `flaws.stet`). Telling whether she has enough, the sharing, and showing the result as
"100%" are only tested.

### Skipping the intros

An intro is a song's first 20 seconds. It's proved that (`intros.stet`, `song.stet`):

- "Skip the intros" changes only the lively songs on the card whose fade-in is before 0:20, with or
  without a file. The fade-in moves to 0:20, and the fade-out moves later by just as much.
- Both stop sooner only if the fade-out reaches the song's end, or the fade-in reaches a kept part. So a
  song that's kept from its fade-in stays as it is.
- The order stays, and no song change, switch, turn or score moves. A second press changes nothing.
- The count is of the songs that changed at all.

The page reports that count, or says that no song changed. A press is one step of Undo, or none if
nothing changed. The button is disabled when "Fit fades only" is.

### The made-up songs

The sample plan has twelve songs. A song is made up if it has the exact title and length of one of them,
and was never given a file. So one whose file is lost is still hers, even if she then types its length.
Suggestions treat made-up songs like any others.

While she has any, "Your songs" counts them, beside "Remove the made-up songs", which is one step of Undo.
While any is on the card, the same count and button are above it, though they aren't printed or copied.

It's proved that just those songs are removed. Her own stay as they were, in their order, and so do the
workout, paces and leeway (`plan.stet`).

### Her files

It's proved that a file that's taken adds one song or changes one, which keeps its title, energy and
kept parts, and that a file that's refused changes nothing (`plan.stet`). The rest is only tested:

- "Add music files" takes several at once, as one step of Undo. A file goes to the first song of its
  title, in any case, that has no file, or else becomes a new steady song. A song's editor can choose or
  replace its file, whatever the name.
- A file's title is its name without the extension, or the whole of a name such as ".wav". Its length is
  rounded down to a second, but one that's a single sample short gets that second, since Chromium drops a
  sample as it converts from 48,000 Hz.
- The song takes the file's length, as when she corrects one, and she can no longer type another.
- A file is refused, with its name and the reason, if it's unreadable, is outside 0:10 to 60:00, would be
  a 61st song, can't be stored, or would cut a kept part. The rest are still added.
- A file is first taken at its word. One that says it lasts over 61:00 is refused at once, unread, even if
  that's untrue. One that doesn't say is refused unread if it's over 60 MB. Any other is decoded, and its
  real length decides. Files that are refused unread are listed first, since they don't wait for the others.
- Files follow their songs through renaming, Undo and reloads. Those that no song uses are deleted as the
  page opens, unless a tab that's still open has had them, since its Undo could bring them back. None is
  deleted while the saved plan can't be read.
- Once any song has a file, each one without says "No file". So does one whose file the browser has lost.
  That song is then like any other without a file: it takes a file of its title, or a typed length.

### The mix

It's proved that (`mix.stet`, `wav.stet`, `song.stet`):

- Each call on the card is due at its second, for as long as it lasts, and no other call is.
- Each second of a song on the card is given that song's file and the right second of it, even past her
  door. No other second is given music. The mix ends just when those songs and the calls have finished.
- Every second lasts exactly a second, whatever is in a file, so no file can move a call.
- A trimmed end fades over the two seconds inside it, or over less, to stay out of a kept part. Nothing
  else is faded.
- Under a call the music drops to a quarter, even in a kept part, and is never above a quarter of full
  volume. Otherwise its volume is left alone, but for the 10 milliseconds on either side of a call.

The rest is only tested:

- "Save the mix" shows its length and size, and downloads one WAV (44,100 Hz, 16-bit stereo) of the plan as
  it was when she pressed. It has progress and Cancel. An empty workout, or a mix over 75:00, is refused.
- She's told which songs on the card have no file, and may go ahead. They're silence of the same length.
- If a stored file can no longer be read, the mix stops and names the song. The file then counts as lost
  until the page is reloaded.
- A fade is even. The music's drop is eased over those 10 milliseconds, and a beep over as many.
- A call is at a third of full volume, and its gaps are as long as its beeps. Calls that overlap sound
  together. She can hear each one beside "Save the mix".

| Call | Sound | Lasts |
|-|-|-|
| Run | three beeps at 880 Hz | 1 second |
| Walk | one tone at 440 Hz | 1 second |
| Turn | six beeps at 1,320 Hz | 3 seconds |
| Home | one tone at 660 Hz | 2 seconds |

### Editing and saving

- A plan has up to 8 rounds and 60 songs. Distances are in kilometers, and a megabyte is a million bytes.
- A time with no colon is in minutes, so "90" is ninety minutes. A point may stand for the colon, for
  phones whose number pad has none, so "3.05" is 3:05 and a pace of "7.50" is 7:50.
- In a pasted list, the title, length and energy are separated by spaces, no-break spaces, tabs, commas,
  semicolons, bars, hyphens, en dashes or em dashes. Inside a title they stay.
- A press on a fade's handle changes nothing until the pointer has gone 4 pixels sideways. From then on
  it's a drag. That goes for the timeline, and for the thumbs in a song's editor. A press on a song's bars
  keeps a part only if it ends 5 pixels or more to one side.
- A time on the ruler is left out if there isn't room for all of it before the timeline ends. Scrolling
  still slides times in and out of view, like the rest of the timeline.
- Undo takes back the last 200 edits, until the page is reloaded or another tab changes the plan.
- An edit is refused, with a warning, if another tab has saved a plan that this one hasn't shown yet.
- A saved plan is refused, with a warning, if a song is trimmed inside a kept part, or a time or a pace is
  out of range. If its songs' ids repeat, they're numbered afresh.

## Limits

- A reload loses text that's typed but not yet entered. It also drops files that are being read, and a mix
  that's being saved.
- A browser that's killed can lose the last minute of saves.
- Removed songs free their storage only after a reload.
- If the saved plan can't be read, the page shows the sample. An edit to that lets her stored files be
  deleted on her next visit.
- The browser decodes a file whole, one at a time. That takes about 40 MB for each minute of it, so a phone
  may not manage a file of an hour. On a four-core computer, such a file held the page up for a second, and
  a mix of 75:00 took 35 seconds. The browser also has to hold the mix, which is up to 794 MB.
- A file of many hours still takes that memory, and can crash the tab, if it says that it's short, or says
  nothing and is 60 MB or less. If the browser won't tell a file's length within 5 seconds, the file has
  said nothing.
- Quadraphonic and 5.1 files are folded into stereo. Other surround files give their first two channels.
- Without https, tabs can't tell each other which files they hold. A second tab may then delete one that
  only the first tab's Undo has, and that song would say "No file".

## The code

In site/src, `rules/` has the types, functions and claims, `state/` has the plan that's being edited and
her files, and `views/` draws it. Tests and styles are beside the files that they're for. To follow a
suggestion, start at `choose` in `rules/suggest.stet`.

    stet prove          # proves the claims
    stet test           # runs the tests, for which it needs Chromium
    stet test --scripts # also drives the built page, on a real clock
    stet release        # writes the site to site/dist

    stet build && SITE=site/tmp/site slow/largest_mix.mjs  # saves the largest mix, in a minute or so

It uses Stet's look, icons, extra/sortable, extra/undo, uploads' button and drop zone, and the widgets
dialog, toasts, tooltips, shortcuts and range_slider. It leaves out three parts that might seem to fit.
uploads' list is for files that are each sent to a server, and hers are added together as one edit.
extra/data_table is for rows to sort and filter, and the card is a short printed list in one order.
extra/zoomable enlarges both ways and pans by dragging, but the timeline only stretches in time, and a
drag there moves a song.
