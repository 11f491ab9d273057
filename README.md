# Play Back the Tune

This is a melody ear trainer, for people who want to get better at writing down what they hear. It plays a
short tune, and you play it back on eight bars. It tells a misheard leap from a forgotten note, composes
the next tunes around the leaps that you miss, and fits their length to your memory. It's a web page with
no server, so nothing leaves your browser. [SPEC.md](SPEC.md) is its brief.

## Run it

The page is written in Stet, whose pages are experimental. It has been tried only in Chromium.

    stet run --watch    # Serves the page at http://127.0.0.1:8080.
    stet test           # Runs the tests. Add --scripts for those in site/test.
    stet prove          # Proves the claims. Add --fresh to search for each proof again.
    stet release        # Writes the site to site/dist.

## Do one round

1. Press **Start**. You hear four chords and the key's home note, do, and then a tune of four notes.
2. Play it back on the bars, or with the keys 1 to 8. For a note that you've lost, press **Blank** or 0.
   To change a note, select its place with a click on the drawing, or with Left and Right.
3. Press **Check**. The page draws your answer over the tune, and names each mistake. **Compare** plays
   that part of the tune, and then what you wrote.
4. Press **Next tune** to go on.

**Progress** charts your hearing and your memory, reopens any past tune, and downloads your history as CSV.
If you're a beginner, turn on **Start and end on do** in **Settings**.

## An example

Tunes are written here as the digits on the bars, and ? is a blank. The opening screen shows the tune
1653423, answered 1542312. Six notes are off pitch, but only the first leap was misheard, so it's one
mistake. This prints what the page says about it:

    $ stet eval site/src/rules/wording.stet 'explained("1653423", "1542312")'
    explained("1653423", "1542312") => "The tune went a 6th up, from do to la. You wrote a 5th up. The next 5 notes are off pitch only because of that."

## The rules

A rule that begins with **Always** must always hold, and the others are decisions that the brief left open.
In each bullet, what comes before **(proved)** is proved for every tune, answer and earlier progress, within
[two limits](#whats-proved-and-whats-only-tested). The rest is only tested.

### Lining an answer up

The bars are one octave of a major scale, and leaps are counted in bars. So a major and a minor 3rd are
the same leap, but up and down are different leaps. A note is *in order* if it has the right pitch, or is
the right leap from the one before.

A *reading* is one way to line an answer up with its tune, and it's judged by its *slips*. A wrong note is
one slip, a gap of any length is one, and an extra note is two. A blank stands for one note and costs
nothing, but a *spare* blank, which stands for no note, costs one.

- A reading keeps every note and blank, in order. The page takes the one with the fewest slips, and then the
  fewest notes off pitch, unless one of the next two rules applies. **(proved)** If readings of an answer
  with a blank tie, the page takes the one that leaves the most notes and blanks in the places that you
  chose.
- **Always:** An answer is *padded* if it's the tune with one note left out and one added at the end, and
  has no blank. Just those two are marked, whatever else would cost less, unless the answer is the tune
  after all or reads as one hearing mistake. **(proved)**
- **Always:** An answer *only shrinks* if it has no blank, has the tune's length and first note, and each of
  its leaps goes the tune's way and is no bigger. A repeated note goes neither way. Such an answer is read
  note for note, unless it's padded or another reading has fewer slips. Its only mistakes are then its leaps
  that are too small, apart from any that lands on the right pitch. **(proved)**

These rules go no further, so with two or more mistakes the page's reading isn't always what happened.

| Tune | Answer | How it's marked |
|-|-|-|
| 56723 | 56233 | It's padded, so it has a dropped note and an extra one. |
| 5723 | 5733 | It could be padded, but it reads as one leap too small. |
| 567234 | 562334 | A note was dropped, but the added one isn't at the end, so it's two wrong directions. |
| 1358 | 1235 | It only shrinks, so it's three leaps too small. |
| 153 | 132 | It only shrinks, but it's also padded, and padding comes first. |
| 1358758 | 1235435 | It only shrinks, but an extra note, a wrong direction and a dropped note are four slips, and note for note is five. |
| 15432 | 1432? | The blank is in the wrong place, so it's a shrunk 5th, with note 5 dropped. |

### Naming the mistakes

A *hearing mistake* is a wrong direction, a leap that's too small or too big, or coming in on the wrong
note, which is a wrong note at the start or just after a gap or a blank. A *memory slip* is a dropped note,
an extra note, or a forgotten opening, middle, ending or whole tune.

- An answer has no mistakes exactly when it's the tune. Mistakes are listed in order, and each blank, and
  each wrong, dropped or extra note, is in just one of them. **(proved)**
- **Always:** If the first note is right and just one leap is wrong, that's the only mistake, and it's
  rightly called a wrong direction, too small or too big. If you blank any notes outside that leap, it's
  still the only hearing mistake, in the same place and of the same kind. **(proved)**
- A wrong note is *carried on* if it comes after a note in order, and is followed by a right leap and then
  by anything but another wrong note. Whatever else is wrong, it's a hearing mistake by itself. **(proved)**
  The same goes for one that comes after a blank.
- A wrong leap that lands on the right pitch is finding your place again, and is no mistake. So 1545123
  answered 1434123 is one shrunk 5th and not two, and some of a steady shrinker's leaps go unnamed.
- **Always:** A dropped note never makes all the later notes wrong. If you leave one note or one stretch out
  of a right answer, every other note is marked right and nothing is put down to hearing. If it was one
  note, that's the only mistake. Leaving a note out of any other answer adds at most one slip. **(proved)**
  The mistakes that you're shown can change by more than that. 585 answered 378 is one forgotten tune, and
  answered 37 it's three mistakes.
- A stretch is forgotten only if two notes in a row are missing from it, or one of its leaps doesn't go the
  tune's way. **(proved)** Blanks aside, the first is enough, while the second needs three or more missed
  notes close together. A wrong note that touches such a stretch, or is one note from it, is part of it,
  unless it's carried on.
- **Always:** A stretch with no wrong or extra note is never said to look like guessing. **(proved)** If you
  wrote some of it, you're told how many of its notes you left out.

### Blanks

- **Always:** If you blank any notes of a right answer, every note that you wrote is marked right in its own
  place, and nothing is put down to hearing. **(proved)**
- A blank is always part of a memory slip, which takes in no note that you wrote. A spare blank is an extra
  note. Any other goes with all the missing notes beside it, as a dropped note if it's alone, and otherwise
  as a forgotten stretch. **(proved)**
- **Always:** A blank never counts for or against a leap. A leap's trouble, and the hearings that its chart
  draws as dots, change only if you wrote both its ends and left no blank between them. **(proved)**
- A blank doesn't help to make the notes near it count as forgotten. Guesses beside it are put down to
  hearing, unless they'd be forgotten without its help. So 1356421 answered 1?81721 is a dropped note and a
  forgotten middle.
- A blank is a silent beat when it's played back, and "?" in the CSV.

### Choosing the next tune

Each leap has from 0 to 9 points of *trouble*, and is *tricky* if it has any. The length of a tune starts at
4 notes, and stays from 3 to 12.

- **Always:** If the first note is right and just one leap is wrong, that's held against that leap alone,
  and doesn't shorten the tunes. A right answer with one gap, or one that's marked as padded, shortens them
  and is held against no leap. **(proved)** That's because hearing chooses the next tune's leap and memory
  its length, and neither is ever to be blamed for the other.
- First each right hearing in an answer takes a point off its leap. Then each shrink adds 3, and any other
  miss adds 2. So each leap that's named as a wrong direction, too small or too big is left tricky, and no
  other gets any trickier. **(proved)**
- A leap loses trouble only if the tune has it, and you wrote it from one note to the very next.
  **(proved)** A leap with an extra note inside it is never a right hearing, though it may be a miss. Coming
  in on the wrong note is held against no leap.
- While any leap is tricky, the next tune is composed around a tricky one, unless it's a fourth tune or
  you've chosen a leap yourself. **(proved)** Tricky leaps are drawn in proportion to their trouble, and
  every fourth tune may try any leap. Your own choice lasts until a reload or **Start over**.
- An answer with a memory slip takes one note off the length, and two without one add a note. A tune that
  took more than two listens doesn't count toward those two, and hearing mistakes make no difference.
  **(proved)**

### Composing

- **Always:** A tune stays on the bars, has the length that was asked for, and contains its leap.
  **(proved)**
- **Always:** A tune around a 3rd or wider leaves you *room to carry on*. From the first time that its leap
  lands, it keeps off the bottom bar, or off the top bar if the leap is down. So if you write that leap a
  note too small, once, the rest still fits. **(proved)** Shrinking the leap by more, or mishearing another,
  can run off the bars. So can shrinking it every time that it comes, in about a tenth of 12-note tunes
  around a 3rd, and two in a hundred around a 4th, or fewer on do.
- Tunes are varied, and mostly start and end on a note of the key's chord. A seed always gives the same
  tunes. A short tune can come twice running, most often on do, and counts like any other.
- **Always:** With **Start and end on do** on, every new tune starts on the lowest bar and ends on do or
  do′, at any length and whoever chose the leap. The switch has no part in choosing either. **(proved)**
- **Always:** That switch never changes the tune in hand, or how an answer is marked. It's off at first, is
  kept like the other settings, and applies from the next tune. You still write the first and last notes.
- To leave room, a tune on do around a 3rd or wider ends on do′ if that leap is up, and on do if it's down.
- A note always follows the leap, except that in a tune on do of up to five notes, a leap down may land on
  the last note. From four notes on, nothing but the practiced leap is wider than a 5th.
- Short tunes on do have little freedom. With three notes each leap has one tune, such as 138 for the 3rd
  up. With four it has a few, though the 7th down is nearly always 1371, and even with six the octave down
  has only a few.
- The only tune that repeats a note is 188, the octave up on do, since 181 would leave no room. Missing its
  repeat is a hearing mistake that's held against no leap.

### Listening and writing

A *listen* is a hearing of the tune in hand before it's checked.

- **Always:** While the bars are locked for a listen, they and **Blank** write nothing, and a request to
  play or stop a sound is refused. Only a confirmed **Start over** cuts the listen off. **(proved)** The
  lock lasts until the last note. It covers **Check** and every button that plays something, even a past
  tune's, but not selecting or **Undo**.
- A tune's notes light up only to its own sound, and closing a past tune stops only its own sound.
- You can select any place of the tune or the answer, or the one just after the answer if there's room.
  Selecting changes nothing else, and another listen doesn't move the selection. **(proved)**
- A bar or **Blank** replaces what's in the selected place, makes blanks of the empty places before it, and
  selects the next. **Undo** takes back the last write, whole, and selects that place again. **(proved)**
- An answer has at most two places more than its tune, blanks included. A write in the last of them leaves
  the selection past the end, where a bar changes nothing until you select a place again. **(proved)**
- Starting a tune never replaces one that you're still writing. What's marked is the tune that was composed
  and the notes that you wrote, and it can be handed in only once. **(proved)**
- If you go to another page in the middle of a sound, it starts again when Back restores this one. A listen
  is then locked, and still counts as one.
- A reload drops a half-written tune without a warning or a record, and so does a Back that reloads the
  page.
- A click or a tap never scrolls the stage, but a shortcut may scroll the page to it. While the menu of
  leaps has the focus, digits go to it and not to the bars.
- Each dialog opens at its top. Forced colors, such as Windows' high contrast, aren't supported.

### What's saved

- Adding a tune to the history keeps every earlier one as it was, but for the oldest once there are 2,000.
  **(proved)** Tunes that leave the history leave the table, the CSV and the figures, but for the count of
  tunes written.
- The table, the charts and the CSV keep the marking that a tune got at the time, while a reopened tune is
  marked by today's rules.
- **Longest held** counts only a tune with no memory slip that took two listens at most.
- What earlier versions saved still opens, even a tune with no room to carry on. A history that had lost
  tunes to the old limit of 200 says where it starts.
- Progress that can't be read is set aside, and the page says so until the next tune is checked.
- **Start over** erases your progress only after you confirm. **(proved)** It also erases any copy that was
  set aside, and keeps your settings. A tune that's checked in another tab after that is the first of the
  new history.

## What's proved and what's only tested

The proofs have two limits.

- **They're mostly about the rules, and not the page that uses them.** It's only tested that the page passes
  on your presses, your chosen leap and your progress, and records each tune once. So is all that it says,
  draws, plays and saves.
- **They go by the page's reading of your answer.** Beyond the proved cases, it's only tested which mistakes
  are put down to hearing and which to memory, and whether a forgotten stretch is named as one opening,
  middle or ending. So is that your right hearings are all found, and that each hearing is counted once.

It's also proved that lining up always ends, and that composing, marking, wording a mistake and working out
what to sound never panic, even by running out of stack. In the rest of the page's own code no index, sum or
division can fail, except that a count of tunes or listens is checked at run time to fit in 64 bits. None
of this covers running out of memory, the browser or Stet's own parts, and the claims about the page's
state rest on Stet's experimental model of a page.

The tests go this far:

- **Marking** is compared with slow models that try every reading of short answers. Telling forgetting from
  mishearing is a judgment. With four wild guesses in the middle of eight notes, at least 85% of answers get
  a memory slip, and about a fifth are held against some leap, instead or as well. Two guesses alone are put
  down to hearing.
- **Training** settles where it should for two made-up listeners, one who shrinks leaps and one who forgets.
- **The page tests** listen through a fake speaker, and answer what they heard. They tap a simulated phone,
  reach the leap chart's tooltips by Tab, and read what a screen reader is given. Neither a real phone nor a
  real screen reader has been tried.
- **The real sound** is rendered into a buffer by site/test/speaker.mjs, which checks its pitch, tuning,
  order, timing and loudness, that a new sound cuts off the last, and that suspended sound is resumed.
  Playing in real time is only checked to run without an error, and nobody has yet judged it by ear.
- **Back** is tried in Chromium by site/test/back.mjs. A phone that suspends the sound without leaving the
  page, as for a call, hasn't been tried, and the lights and the lock wouldn't wait for it.
- **Speed** is timed by site/test/full_history.mjs, with 2,000 of the longest tunes. It allows 200 ms for
  each of Start, Check and Progress. When they were last timed, each took under 50 ms, or under 100 the
  first time. They haven't been timed on a phone.

## The code

The rules have no vars or views. To see what's promised, start at site/src/rules/promises.stet.

| In site/src | What it has |
|-|-|
| rules/promises.stet, rules/promises/ | The brief's three rules, then the other promises by subject, with their terms and lemmas apart |
| rules/column.stet | The columns that a reading is made of, and what each costs |
| rules/alignment.stet, rules/alignment/ | The choice of a reading, then the search, padding, shrinking, the walk that they share, and their specs |
| rules/least_cost.stet | A slow definition of the cheapest reading, which checks the search |
| rules/diagnosis.stet, wording.stet, examples.stet | Naming the mistakes, putting them into words, and the opening screen's answers |
| rules/composer.stet, rules/composer/ | What the two composers share, then each one's sketches, and how they're judged |
| rules/ear.stet, memory.stet, progress.stet | Tricky leaps, the length, and how an answer changes both |
| rules/round.stet, scale.stet, score.stet | Writing an answer, the notes and keys, and what to sound |
| rules/summary.stet, spreadsheet.stet | The figures on Progress, and the CSV |
| app.stet, session.stet, saved.stet, keys.stet | The page's frame, the tune in hand, what's saved, and the shortcuts |
| player.stet, speaker.stet | What's sounding, the lock on a listen, and the Web Audio behind them |
| views/ | The two screens and their drawings. ladder.stet is the kit that they draw notes with, and the colors that they share are in site/style.css |
| \*.tests | The page tests, each on the subject in its name. They share listener.tests, and the rules' tests share rules/notation.tests |

Some things look like copies and are checks: least_cost.stet, the spec functions, the conditions that claims
spell out, the slow models, and the tests' own scale, note names and storage keys. Keep each apart from the
code that it checks, or one slip would change both.

The page uses Stet's look, icons, dialog, tabs, tooltips, shortcuts and data table. It leaves out toasts,
since an answer's feedback has to stay on screen. It leaves out undo, whose steps are private, so that no
claim could say that each fits its tune, and list keys, since Left and Right are shortcuts like the rest.
The charts are drawn by hand, as there's no part for them.
