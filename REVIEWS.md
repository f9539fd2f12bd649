# Reviews

## 2027-01-08, at f2c7b9a

This looked where the review below didn't. **It found one small bug.** The first item for the owner
matters more, though the program follows its ticket there.

### Bug

1. **A two-part vowel sign is joined after some letters, but not after others.** Create a font from

       {"name": "B", "groups": [], "sample": "\u09df\u09c7\u09be\u099c"}

   That's the middle of the Bengali word প্রয়োজন, with the vowel sign U+09CB typed as its two halves.
   - **The right answer:** the letters are U+09DF, U+09CB and U+099C, and the pair of the last two has
     a frequency of 1. NOTES.md says that they're joined when Unicode has one character for both, and
     the program does join these same halves if the first letter is U+0995.
   - **What it did:** each half became a letter, and picking that pair got 404. With U+09CB listed in
     a group, the pair had a frequency of 0. The same halves stay apart after U+09DC, as do Oriya's
     U+0B47 U+0B3E after U+0B5C. This isn't item 6 of the review below, since NFC does join these.

### For the owner to decide

Each of these was seen on the built server, and could hurt a user. The worst is first.

1. **Two differences that cancel out end both doubts, and a collision ships as `inferred`.** Make a
   font with the left group (V, W, Y), the right group (e, o, ö), no settings and the sample
   `Vo Vo Vo Vo Vö Vö Vö Wo Wo Wö`. Say that ö needs 30 more than its group, and W 30 less, so approve
   Vo, Vö, Wo and Wö at -80, -50, -110 and -80. The follow-ups Yö and We then leave the queue, which
   ends with both at -80 and `inferred`, where -50 and -110 were wanted. Should a pair end a doubt
   when both of its letters were in doubt?
2. **A letter that was forgotten can't be added.** If é is in neither the groups nor the sample,
   picking Vé gets 404. The only way on is a new font, which has no approvals, and an exception such as
   Vö can't be carried over: as a starting value it gets 400.
3. **With a threshold, a redrawn letter may never be seen.** Make a font with the group (o, ö),
   `probe_threshold` 10 and the sample `fo`, and approve every job at 0. Redraw ö. Nothing is reopened,
   the queue stays empty, and `fö` is still `inferred`. Should a redraw bring back the letter's probes?
4. **Some neighbors on the page aren't counted as pairs,** as NOTES.md's rules imply. With a soft
   hyphen in `Typo`, as text from a web page may have, `yp` has a frequency of 0. So has `ẹw` in
   Yoruba `Tẹ́w`, where the accent is paired with `w`. A threshold may then leave those out.
5. **README.md doesn't say how to back up or restore.** Copying old store files over a running
   server's went unnoticed: it acknowledged 20 more reviews, and then wouldn't start, as its journal
   was damaged. Replacing the whole folder was noticed, and writes got 503. Going back a release needs
   a backup too, since the build before picks refuses a store that has a pick.
6. **README.md leaves out two rules on accounts.** It gives `DELETE /me` no body, but eleven minutes
   after signing up that got 403, "the password is wrong". It works with a `password`. And a 21st
   session ends the least recently used one, so a script that logs in on every run signs its owner out.

### What was tried

- Data from five older builds, back to the first (adc57c2), opened directly and through each build in
  turn, with kills during startup. All 90 fonts, with 395 splits, kept their groups, values, reviews,
  settings, teams and claims, and could be finished. Older builds refused newer data and left it whole.
- A disk that refuses writes, by a limit on file size, and not a full one. Writes got 507, reads went
  on, nothing was lost, and saving resumed without a restart. Copies of a busy server's folder opened
  with as many reviews as had been acknowledged.
- Fonts built from a known answer, where about a quarter of each group's letters differ. With exact
  reviewers and no settings, 25 finished fonts had 53 of their 10,000 pairs wrong, in 7 fonts. It was
  much the same with unsteady reviewers and a tolerance, or with a threshold.
- 144,515 characters as letters, and 12,113 composed letters typed in parts. Quotes, slashes and other
  marks of JSON and URLs went through picks, lookups, the table and a restart.
- A team of 100 holding and answering 5,000 claims, 50 callers at a time. 300 races of a review with a
  redraw, and 79 of deleting an account with adding it to a team and picking, a third with a kill.
- 53,000 starting values, a retried redraw of 999 reviews after one was approved again, retry keys
  across members and sessions, and a kill just after deleting the designer of 100 of the largest fonts.
- A real wait of two hours, with a kill along the way. Claims held five seconds before their end. Four
  seconds after it they got 404, their pairs could be claimed and picked, and the holder had room for 50.
- Not tried: a disk that's really full, a clock that's set back, and a retry after a day.

## 2027-01-08, at 6b431cf

**No bug was found in the program.** One piece of README.md's advice was wrong, which is the first
item below.

### For the owner to decide

Each of these was seen on the built server, and could hurt a user. The worst is first.

1. **Putting a pair in the sample doesn't get it reviewed,** though README.md offered that as the cure
   for a threshold that misses a collision. Make a font with the left group (f, t), the right group
   (o, ö), `probe_threshold` 10 and the sample `to to to fö fö`, and approve every job at 0. The queue
   ends with `to` as that cell's only review, and `fö` is 0 and `inferred`. With a threshold of 0,
   `fö` is probed. Even then it isn't if the sample is `to to to fo fo tö tö fö`. Both follow the
   tickets' rules, and a pick reaches the pair. With a few pages of English as the sample, `fö` was
   reviewed at either threshold. Should a sample's pair be queued when neither of its letters has been
   tried in its cell?
2. **Picked collisions can outvote a cell's ordinary pairs.** Make a font with the right group
   (c, e, o, ë, ö), `probe_threshold` 10 and the sample `fo`, and approve every job at 0. Pick `fö`
   and `fë`, and approve both at 8. Now `fe`, which nobody found wrong, has gone from 0 to 8. It's
   still `inferred`, and its cell has no job. At 20 the probes come back, but until they're answered
   `fe` is 20 and `inferred`. One pick is enough if it comes first: approve `fö` at 8 and then `fo` at
   0, and the queue ends with `fe` at 8. The ticket says that a pick votes as any review does. Should
   it, when it was chosen for looking wrong?
3. **A slip of the hand is hard to undo.** Approve `To` at -800 for -80, and picking it gets 409
   `already_approved`. The only way back is to redraw T or o, which reopens all of that letter's
   reviews. This is NOTES.md's open question.
4. **A designer who deletes their account deletes the team's work.** `DELETE /me` gives 204 with no
   warning, and a reviewer then gets 404 for the font's table. No route hands a font to someone else.
5. **Anyone who signs up can use up the server's memory,** as README.md warns. With a limit of 256 MB,
   one member's 17th font of 500 letters got 503. After some smaller ones, new fonts got 500 `unsure`,
   and not the 507 that NOTES.md gives. Another member's small review was still saved.
6. **Some accents aren't joined, though Unicode has one character for both.** Put ज़ (U+095B) in a
   group, and type it in the sample as U+091C U+093C, before र. The pair of U+095B and र has a frequency
   of 0, and the dot becomes a letter. Hebrew shin and its dot aren't joined into U+FB2A either. That's
   Unicode's standard rule (NFC), but NOTES.md promises more. Which is wanted?
7. **A stranger can spoil a retry.** If they add someone to a team of their own and remove them, that
   person's retry of a pick in another font gets 409 `already_done`. The claim can still be answered.

### What was tried

- A separate model of the rules in README.md and NOTES.md, against the built server. It ran 76,770
  random steps of claims, picks, reviews, releases, redraws and settings on 853 fonts, with 1,809 splits
  and 756 kills. The queue, the table, the coverage and a lookup matched after every step.
- An outsider on 13 of a font's routes, a deleted reviewer's name taken again, 32 picks of one pair
  and 70 claims by 16 callers at once, a retry across a restart, and a list of 109 fonts.
- Eight kills while six callers reviewed, which lost none of 3,727 acknowledged reviews. A second
  server on the same data was refused, and data behind a link was read. With each store file cut short
  or missing, the server either refused to start or gave the same table.
- Odd letters and numbers, bad designs, README.md's examples, and samples of 2 MB, including ones
  made of accents, flags and joiners.
- Two fonts of 500 letters with 249,000 reviews each, which a scratch build put in the store. One had a
  single cell, and the other 250,000. No request took over a quarter of a second alone, 20 callers at
  once got no error, and a restart took a second.
- Not tried: waiting two hours for a claim to expire, a full disk, and older builds' data.
