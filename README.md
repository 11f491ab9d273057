# Play Back the Tune

A melody ear trainer that tells one misheard leap from a string of wrong notes. It's a web page with
no server, written in Stet. Stet's pages are experimental, and this one has been tried only in Chromium.

Press **Start** to hear a key and a short tune. Play it back on the eight bars, or with the keys 1 to 8,
and press **Check**. For a note that you've lost, press **Blank** or 0, and come back to it by a click on
the drawing or with Left and Right. The page draws your answer over the tune, names each mistake, and lets
you hear the two side by side. The next tunes feature the leaps that you missed, and their length follows
your memory. **Progress** charts both, reopens any past tune, and downloads your history as CSV. A beginner
can turn on **Start and end on do** in **Settings**. Nothing leaves the browser.

    stet run --watch    # serves it at http://127.0.0.1:8080
    stet test           # add --scripts for the real speaker's sound, Back, and the speed with a full history
    stet prove
    stet release        # writes the site to site/dist

## The rules that it keeps

The first three are the brief's, within the limits that are given below.

- One wrong leap followed by correct leaps is one hearing mistake.
- A dropped note never makes all the later notes wrong.
- Every tune stays on the row of notes, and contains the leap that it was composed to practice.
- Dropping one note and adding one at the end makes no other note wrong, unless the answer is one
  hearing mistake.
- An answer that only shrinks has no mistake but leaps too small, unless it's padded or another reading has
  fewer slips.
- If you write the practiced 3rd or wider one note too small, you can carry on to the end without leaving
  the row.
- Hearing chooses the next tune's leap, and memory its length. Neither is blamed for the other.
- A blank never counts for or against a leap.
- If you blank any notes of a right answer, every note that you wrote is marked right.
- One wrong leap followed by correct leaps is still one hearing mistake, whichever notes outside it you
  blank.
- A stretch with no wrong or extra note is never called guessing.
- With **Start and end on do** on, every new tune starts on the lowest bar, and ends on do or do′.
- That switch never changes the tune in hand, or how an answer is marked.
- Until a listen's last note, the bars are locked, and no press but **Start over** cuts it off.

The brief leaves the rest open, so these are decisions. Tunes are written as the digits on the bars, and
? is a blank.

- **Leaps** are counted in notes of one octave of a major scale, so a major and a minor 3rd are the
  same leap. Up and down are different leaps.
- **Writing.** One place is selected. It can be any place of the tune or the answer, or the one just after
  the answer if there's room. A bar or Blank replaces what's there and selects the next place, and empty
  places before it become blanks. Undo takes back the last write, whole, and selects that place again.
  An answer may have two places more than its tune, blanks included. A write in the very last of them
  leaves the selection past the end, where a bar changes nothing until you select a place again.
- **Aligning.** A note is in order if it has the right pitch, or is the right leap from the one before.
  The page takes the reading with the fewest slips, and then the fewest notes off pitch. A wrong note is
  one slip, a gap of any length is one, and an extra note is two. An answer with two or more mistakes may
  have several readings, and the page's isn't always what happened.
- **Padding.** If an answer is the tune with one note left out and then one added at the end, just those
  two are marked, whatever else would cost less. So 56723 answered 56233 is a dropped note and an extra
  one, and no leap is blamed. But an answer that reads as a single hearing mistake stays so, as when 5723
  is answered 5733. The rule goes no further. If the note is added anywhere else, or anything else is
  wrong too, the gap may still be put down to hearing: 567234 answered 562334 is two wrong directions.
  Nor does it apply to an answer with a blank.
- **Shrinking.** An answer *only shrinks* if it has no blank, has the tune's length and first note, and each
  of its leaps goes the tune's way and is no bigger. A repeated note goes neither way. Such an answer is
  read note for note, unless another reading has fewer slips or **Padding** applies. So 1358 answered 1235
  is three leaps too small. No rule can always tell shrinking from forgetting, and this one goes no further.
  153 answered 132 is padded. 1358758 answered 1235435 is an extra note, a wrong direction and a dropped
  note, since that's four slips and note for note is five.
- **Aligning blanks.** A blank stands for one note of the tune, and costs no slip. A spare one, which stands
  for no note, costs one. If readings of an answer with a blank tie, the page takes the one that leaves
  the most notes and blanks in the places that you chose. A misplaced blank can still read as one hearing
  mistake: if you lose the 5 of 15432 and answer 1432?, that's a shrunk 5th, and note 5 dropped.
- **Marking blanks.** A stretch of missing notes that has a blank in it is one memory slip: a dropped note
  if it's one note long, and otherwise a forgotten stretch. A spare blank is an extra note. Neither takes
  in a note that you wrote, or helps to make the notes near it count as forgotten. A leap into, out of or
  across a blank is neither a miss nor a right hearing, so a wrong note just after one is "Came in on the
  wrong note", unless it belongs to a stretch that would be forgotten without the blank's help. So 1356421
  answered 1?81721 is a dropped note and a forgotten middle. Other guesses beside a blank are put down to
  hearing. A blank is a silent beat when it's played back, and "?" in the CSV.
- **Hearing mistakes** are a wrong direction, a leap that's too small or too big, and a wrong note at
  the start or just after a gap. That last kind isn't held against any leap. A wrong leap that lands on
  the right pitch is finding your place again, and no mistake. So 1545123 answered 1434123 is one shrunk
  5th and not two, and some of a steady shrinker's leaps go unnamed.
- **Memory slips** are a dropped note, an extra note, and a forgotten opening, middle or ending. Blanks
  aside, a stretch is forgotten if two notes in a row are missing, or if three or more close together are
  missed and one of the leaps written there doesn't go the way that the tune did. A wrong note that
  touches such a stretch, or is one note from it, is part of it. But a wrong note that's *carried on*
  never is. That's one which comes after a note in order or a blank, and is followed by a right leap and
  then by anything but another wrong note. A forgotten stretch "looks like guessing" only if a note in it is
  marked wrong or extra. Otherwise, if you wrote some of it, you're told how many of its notes you left out.
- **Tricky leaps.** Shrinking a leap adds 3 points of trouble, up to 9, and another miss adds 2. A
  right hearing takes one off. A leap with an extra note inside it is never a right hearing, though it
  may be a miss. An answer's right hearings are counted before its misses, so a missed leap is always
  left tricky. Leaps are drawn in proportion to their trouble, except that every fourth tune may try any
  leap. You can also choose a leap yourself, until the page is reloaded.
- **Room to carry on.** The row has eight bars. A tune that's composed around a 3rd or wider keeps off the
  bottom bar from the first time that its leap lands, or off the top bar if the leap is down. That's room
  for one shrink, by one note. Shrinking the leap by more, or mishearing another, can still run off the
  row. So can shrinking it every time that it comes, in about a tenth of 12-note tunes around a 3rd, and
  about two in a hundred around a 4th, or fewer if they start and end on do. Older tunes without this room
  still open.
- **Start and end on do** is a switch in Settings. It's off at first, applies from the next tune, and is
  kept like the other settings. It holds at every length, whoever chose the leap, and has no part in choosing
  either. You still write the first and last notes, and they're marked like any others. The room to carry
  on is kept, so a tune around a 3rd or wider ends on do′ if that leap is up, and on do if it's down.
- **Short tunes on do** have little freedom. With three notes, each leap has just one tune, such as 138 for
  the 3rd up and 131 for the 3rd down. The octave up is 188, since 181 would leave no room to carry on.
  That's the only tune that repeats a note, and missing the repeat is a hearing mistake that's held against
  no leap. With four notes, each leap has a few tunes, though the 7th down is nearly always 1371. From four
  notes on, nothing but the practiced leap is wider than a 5th. In a tune of up to five notes, a leap down
  may land on the last note. Otherwise a note always follows the leap, as it does with the switch off. Even
  at six notes, the octave down has only a few tunes on do.
- A short tune can come twice running, most often on do, and counts like any other.
- **Length** starts at 4 notes, and stays from 3 to 12. A memory slip takes one off, and two tunes
  without one add one. A tune that took more than two listens doesn't count toward those two.
- **A listen** is a hearing of the tune in hand before it's checked. Until its last note, the bars and Blank
  are locked, and so is every button that plays something, even a past tune's. Selecting and Undo aren't.
  Closing a past tune stops only its own sound.
- **Back.** If you go to another page in the middle of a sound, it starts again when Back restores this one.
  A listen is then locked as before, and still counts as one. A tune that's half written at a reload is
  dropped, without a warning or a record, and that includes a Back that reloads the page.
- **The history** keeps the latest 2,000 tunes. Older ones leave the table, the CSV and the figures, but
  for the count of tunes written. The table, the charts and the CSV keep the marking that a tune got at
  the time, while a reopened tune is marked by today's rules. A history that had already lost tunes to
  the old limit of 200 says where it starts.
- **Longest held** counts only a tune with no memory slip that took two listens at most.
- A tune's notes light up only to its own sound, whether it's on the stage or reopened.
- **Saved progress that can't be read** is set aside, and the page says so until the next tune is checked.
  **Start over** erases that copy along with the rest of your progress, and keeps your settings. A tune
  that's checked in another tab after that is still recorded, as the first of the new history.
- **Keys.** A shortcut may scroll the page to the stage. While the menu of leaps has the focus, digits go to
  it and not to the bars.
- Forced colors, such as Windows' high contrast, aren't supported.

## What's proved

Most claims are in site/src/rules/, and those about marking are gathered in promises.stet. They cover
every tune and answer that the page can have, and any earlier progress. Two limits apply throughout:

- **They're mostly about the rules, and not the page that uses them.** It's only tested that the page
  passes on your presses, your chosen leap and your progress, records each tune once, and shows and saves
  the result.
- **They go by how the page lines your answer up with the tune.** With two or more mistakes, that may not
  be what happened, so misheard leaps can be put down to memory, or a lost note to hearing. **Padding** and
  **Shrinking** have examples.

**Marking**

- If the first note is right and just one leap is wrong, there's exactly one mistake. It's a hearing
  mistake, in that place, and is rightly called a wrong direction, too small or too big. If you blank any
  notes outside that leap, it's still the only hearing mistake, in the same place and of the same kind.
- Whatever else is wrong with an answer, a wrong leap that's carried on is a hearing mistake by itself,
  and is left tricky.
- An answer that only shrinks is read note for note, unless it's padded or another reading has fewer slips.
  Each leap that's too small is then named so, unless it lands on the right pitch, and there's no other
  mistake.
- If you blank any notes of a right answer, every note that you wrote is marked right in its own place,
  and nothing is put down to hearing.
- A blank is always part of a memory slip, which takes in no note that you wrote. A spare blank is an extra
  note. Any other goes with all the missing notes beside it, as a dropped note if it's alone, and otherwise
  as a forgotten stretch. Whether that's called the opening, middle or ending is only tested.
- If one note is left out of a right answer, that's the only mistake, and every other note is marked
  right.
- Leaving a note out of any answer adds at most one slip, as **Aligning** counts them. The mistakes that
  you're shown can still change by more: 585 answered 378 is one forgotten tune, and 37 is three mistakes.
- If one note is left out and one is added at the end, those are the only two mistakes and every other
  note is marked right, unless the answer is the tune after all or is one hearing mistake.
- If one stretch is left out of a right answer, every other note is marked right, and nothing is put
  down to hearing. That it's named as a single forgotten stretch is only tested.
- A stretch is called forgotten only if two notes in a row are missing from it, or one of its leaps, as
  they're lined up, doesn't go the way that the tune did.
- A forgotten stretch with no wrong or extra note is never said to look like guessing. What's said in its
  place, such as the count of notes left out, is only tested.
- An answer has no mistakes exactly when it's the tune. Mistakes are listed in order, and each blank, and
  each wrong, dropped or extra note, is in just one of them.
- Lining up keeps every note and blank of the tune and the answer, in order. It takes the reading with the
  fewest slips, and then the fewest notes off pitch, except where **Padding** or **Shrinking** applies. That
  a tie goes to the places that you chose is only tested, against every reading of short answers.

**Hearing and memory**

- After any answer, each leap that's named as a wrong direction, too small or too big is tricky, and no
  other leap is trickier than it was.
- If the first note is right and just one leap is wrong, that's held against that leap and no other, and
  doesn't shorten the tunes.
- If your only mistake is to leave out one note or one stretch, that shortens the tunes, down to 3, and is
  held against no leap. The same goes for an answer that's marked as padded.
- Each hearing that's counted is worth just the points under **Tricky leaps**. A leap loses trouble only if
  the tune has it, and you wrote it somewhere from one note to the very next. It's only tested that your
  right hearings are all found, and that each hearing is counted just once.
- A leap's trouble, and the hearings that the chart draws as its dots, change only if you wrote both its
  ends and left no blank between them.
- An answer with a memory slip, and so any with a blank, shortens the tunes by one, down to 3. Without one
  they never get shorter, and what's marked as a hearing mistake makes no difference to when they grow.
- Beyond the cases above, which mistakes are put down to hearing and which to memory is only tested.
  That includes that a blank doesn't help to make the notes near it count as forgotten.

**Tunes and rounds**

- A composed tune is on the row, has the length that was asked for, and contains its leap.
- A tune around a 3rd or wider keeps off the bottom bar from the first time that its leap lands, or off the
  top bar if the leap is down. So if you write that leap a note too small, once, the rest fits on the row.
- With **Start and end on do** on, a new tune starts on the lowest bar and ends on do or do′, and the two
  rules above still hold. The switch makes no difference to which leap and length are chosen.
- Starting a tune never replaces one that you're still writing.
- While any leap is tricky, the next tune is composed around a tricky one, unless it's a fourth tune or
  you've chosen a leap.
- Adding a tune to the history keeps every earlier one as it was, but for the oldest once there are 2,000.
- You can select only a place of the tune or the answer, or the next one if there's room. Selecting
  changes nothing else, and another listen doesn't move the selection.
- A write changes just the selected place, makes blanks of the empty ones before it, and selects the next.
  An answer never has more than two places over its tune. Undo brings back the answer and the selection
  from before the last write that's left.
- While the bars are locked for a listen, asking the player to play or stop a sound does nothing, and
  nothing else reaches the speaker. The player is told to cut a listen off only once you confirm **Start
  over**. That the lock lasts until the last note, and that a locked bar writes nothing, are only tested.
- What's handed in for marking is the tune that was composed and the notes that you wrote, and it can be
  handed in only once.
- **Start over** erases your progress only after you confirm.

**Panics**

- Aligning an answer always ends. Composing, marking, putting the marking into words, and working out
  what to sound never panic, even by running out of stack. That goes for a reopened tune too.
- In the rest of the page's own code, no index, sum or division can fail, except that a count of tunes
  or of listens is checked at run time to fit in 64 bits.
- None of this covers running out of memory, the browser, or Stet's parts such as the dialog and the
  table. The claims about views and handlers rest on Stet's experimental model of a page.

## What's only tested

- Telling a forgotten stretch from misheard leaps, beyond the limits above. It's a judgment: with four
  wild guesses in the middle of eight notes, at least 85% of answers in the test get a memory slip. About
  a fifth are held against some leap, instead or as well. Two guesses alone are put down to hearing.
- That tunes are varied, and mostly start and end on a note of the key's chord, and that tricky leaps
  are drawn in proportion to their trouble.
- That tunes on do are varied and singable, and all that's said above of the short ones. That with the
  switch off, a seed gives the tunes that it gave before.
- That the switch is kept, and that turning it leaves the tune in hand, your answer, past tunes and the
  example as they were. The marking is given only a tune and an answer, and never the switch.
- That training settles where it should, for one made-up listener who shrinks leaps and one who forgets.
- All that the page says, draws, plays and saves. The page tests listen through a fake speaker and
  answer what they heard. They also check that no click or tap scrolls the stage, that Tab reaches the
  leap chart's tooltips, that each sound lights up only its own tune, that no button cuts off a listen,
  that each dialog opens at its top, and that Start over leaves no copy of damaged progress. They tap each
  of 14 places on a simulated phone, and read what a screen reader is given, but neither a real phone nor
  a real screen reader has been tried.
- Speed. site/test/full_history.mjs times Start, Check and Progress in Chromium with 2,000 of the longest
  tunes, a new tune on do, and an answer of 14 notes and blanks. It allows 200 ms. When they were last timed,
  each took under 30 ms, or about 60 the first time. It hasn't been timed on a phone.
- The real speaker. site/test/speaker.mjs has Chromium render the built page's sound into a buffer, and
  finds the notes in it. It checks their pitch, tuning, order and timing, that they're audible and don't
  clip, that a new sound cuts off the last, and that suspended sound is resumed. It also takes down a new
  tune from the sound alone, which has to be marked right. Playing in real time is only checked to run
  without an error, and nobody has yet judged the sound by ear.
- Back. site/test/back.mjs leaves the built page during a listen or a past tune, has Chromium restore it,
  and checks that each note sounds with its own light. A phone that suspends the sound without leaving the
  page, as for a call, hasn't been tried, and the lights and the lock wouldn't wait for it.

## The code

| In site/src | What it has |
|-|-|
| rules/ | Composing, aligning, diagnosing and adapting, with no vars or views |
| session.stet, saved.stet, keys.stet | The tune in hand, what's saved, and the shortcuts |
| player.stet, speaker.stet | What's sounding, the lock on a listen, and the Web Audio behind them |
| views/ | The two screens and their drawings, each with its styles |

It uses Stet's look, icons, dialog, tabs, tooltips, shortcuts and data table. It leaves out toasts,
since an answer's feedback has to stay on screen. It leaves out undo, whose steps are private, so that no
claim could say that each fits its tune, and list keys, since Left and Right are shortcuts like the rest.
The charts are drawn by hand, as there's no part for them.
