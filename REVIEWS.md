# Reviews

## 2027-01-09, at 5dd6b0a: no bug found

### What was tried
All of it was by HTTP, on the built server and Postgres. The generated schools were loaded by SQL.
- **Plans.** 17,840 random classes of up to 18 moves, with both feet, odd beats, includes and excludes. All four planning routes agreed with a separate model written from the spec and notes, and 5,994 students' practices equalled the teacher's. All 10,873 practices that were searched exhaustively had the fewest drills and phrases, given that the loop of `/drill` is kept.
- **Size.** Thirteen shapes of about 500 moves, at five limits from 1 to 64 phrases. The slowest plan took 1.2 s.
- **Strangers and odd input.** Bad tokens, a student asking for another's marks by path, query and body, odd ids and separators, bad JSON, and holds in other scripts. Nothing leaked, and nothing got a 500.
- **Repeats, and callers at once.** 170 students marking and asking at once, 520 moves racing for 500 places, and ten calls with one idempotency key or for one account's token. No mark was lost, and nothing was done twice.
- **Failures.** The database's connections were cut, and then the server was killed, while 20 students marked. One call got 503. After a restart every acknowledged mark was there, and a plan and a retried write got the same replies.
- **A greedy student.** One sent 100 practices of 500 included moves at once, which took 25 s in all. A teacher's plans and another student's practice still came in under 0.1 s.

The migrations of older data were read, and not run on any.

### For the owner to decide
The program follows NOTES.md in each case, but a user could be worse off. Moves are of 8 beats on the left foot unless it says otherwise.

1. **Should a school be able to see which tokens a teacher handed out?** README.md says to replace those when a teacher leaves, but no route lists them, and the log doesn't say whose token was replaced. A teacher kept the token that they'd made for a colleague. After their own account was deleted, it read a student's marks, and deleted a move along with its marks. Today the only sure course is to replace every token.
2. **Should the suggestion go by the practice?** It counts the moves left out of `/drill`. Ann finds two moves shaky in `open`, two in `apart`, and Setenta (`open` to `hammerlock`). She knows Let go (`open` to `apart`), but not Pick up (back) or Unwind (`hammerlock` to `open`). Her practice lacks only Setenta, which Unwind would bring in. The suggestion is Pick up, which brings in nothing.
3. **Should the suggestion look two moves ahead?** Ann finds Setenta shaky, and hasn't learned Half unwind (`hammerlock` to `cuddle`), Unwrap (`cuddle` to `open`) or Right turn (`open` to `open`). The suggestion is Right turn. Any such unrelated move wins the tie, because it can be looped, so the way out is taught last.
4. **Should the fewest phrases win over the loop of `/drill` too?** Ann finds Tap (4 beats) shaky and knows Long combo (60 beats), both in `open`. Her practice is Tap, Long combo: 8 phrases for 4 beats of practice. With `max_phrases=7` it's Tap, Tap, in 1 phrase. The last ticket settled that the fewest phrases win, but an earlier one keeps the loop of `/drill` whenever it fits, and students can't even call `/drill`.
5. **Should a plan name the attendee who blocks it?** Ann finds Wrap (`open` to `cuddle`) shaky and knows Unwrap. Add a newcomer with no marks, and the drill is empty, as `no_way_back`. Nothing says that Unwrap exists and that only the newcomer lacks it.
6. **Should two holds that only lead to each other be reported?** With Setenta shaky, and known moves each way between `hammerlock` and `cuddle`, `/dead-ends` is empty, though the class can never get back to `open`.
7. **Should a direction mark be ignored like other invisible characters?** `Copa` pasted with U+200E before it gets 400, "must not be blank or have control characters", with nothing to see. So does a Hebrew hold with U+200F.

`/drill` isn't always the best loop, as README.md says, but that was rare: 4 of 11,742 that were searched exhaustively. One of those repeated three requested moves where one would do.
