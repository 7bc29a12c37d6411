# Reviews

The owner has settled all twelve of the questions below, and NOTES.md has today's rules.

## 2027-01-09, at 5dd6b0a: no bug found

### What was tried
All of it was by HTTP, on the built server and Postgres. The generated schools were loaded by SQL.
- **Plans.** 17,840 random classes of up to 18 moves, with both feet, odd beats, includes and excludes. All four planning routes agreed with a separate model written from the spec and notes, and 5,994 students' practices equalled the teacher's. All 10,873 practices that were searched exhaustively had the fewest drills and phrases, given that the loop of `/drill` is kept.
- **Size.** Thirteen shapes of about 500 moves, at five limits from 1 to 64 phrases. The slowest plan took 1.2 s.
- **Strangers and odd input.** Bad tokens, a student asking for another's marks by path, query and body, odd ids and separators, bad JSON, and holds in other scripts. Nothing leaked, and nothing got a 500.
- **Repeats, and callers at once.** 170 students marking and asking at once, 520 moves racing for 500 places, and ten calls with one idempotency key or for one account's token. No mark was lost, and nothing was done twice.
- **Failures.** The database's connections were cut, and then the server was killed, while 20 students marked. One call got 503. After a restart every acknowledged mark was there, and a plan and a retried write got the same replies.
- **A greedy student.** One sent 100 practices of 500 included moves at once, which took 25 s in all. A teacher's plans and another student's practice still came in under 0.1 s.

The migrations of older data were read, and not run on any.

### For the owner to decide
The program follows NOTES.md in each case, but a user could be worse off. Moves are of 8 beats on the left foot unless it says otherwise.

1. **Should a school be able to see which tokens a teacher handed out?** README.md says to replace those when a teacher leaves, but no route lists them, and the log doesn't say whose token was replaced. A teacher kept the token that they'd made for a colleague. After their own account was deleted, it read a student's marks, and deleted a move along with its marks. Today the only sure course is to replace every token.
2. **Should the suggestion go by the practice?** It counts the moves left out of `/drill`. Ann finds two moves shaky in `open`, two in `apart`, and Setenta (`open` to `hammerlock`). She knows Let go (`open` to `apart`), but not Pick up (back) or Unwind (`hammerlock` to `open`). Her practice lacks only Setenta, which Unwind would bring in. The suggestion is Pick up, which brings in nothing.
3. **Should the suggestion look two moves ahead?** Ann finds Setenta shaky, and hasn't learned Half unwind (`hammerlock` to `cuddle`), Unwrap (`cuddle` to `open`) or Right turn (`open` to `open`). The suggestion is Right turn. Any such unrelated move wins the tie, because it can be looped, so the way out is taught last.
4. **Should the fewest phrases win over the loop of `/drill` too?** Ann finds Tap (4 beats) shaky and knows Long combo (60 beats), both in `open`. Her practice is Tap, Long combo: 8 phrases for 4 beats of practice. With `max_phrases=7` it's Tap, Tap, in 1 phrase. The last ticket settled that the fewest phrases win, but an earlier one keeps the loop of `/drill` whenever it fits, and students can't even call `/drill`.
5. **Should a plan name the attendee who blocks it?** Ann finds Wrap (`open` to `cuddle`) shaky and knows Unwrap. Add a newcomer with no marks, and the drill is empty, as `no_way_back`. Nothing says that Unwrap exists and that only the newcomer lacks it.
6. **Should two holds that only lead to each other be reported?** With Setenta shaky, and known moves each way between `hammerlock` and `cuddle`, `/dead-ends` is empty, though the class can never get back to `open`.
7. **Should a direction mark be ignored like other invisible characters?** `Copa` pasted with U+200E before it gets 400, "must not be blank or have control characters", with nothing to see. So does a Hebrew hold with U+200F.

`/drill` isn't always the best loop, as README.md says, but that was rare: 4 of 11,742 that were searched exhaustively. One of those repeated three requested moves where one would do.

## 2027-01-09, at 8bf82e9: no bug found

This review looked where the one above didn't, and that one's seven questions still stand.

### What was tried
All of it was by HTTP, on built servers and Postgres. The generated classes were loaded by SQL.
- **Upgrades.** Four older builds (3d00fa5, e38f192, 52f3ef1 and e42810e) saved 8,010 moves with odd spaces, punctuation and invisible characters, in 24 schools that today's build then migrated. Every move and mark was kept, and every name that isn't blank was still taken. Every hold that isn't blank equalled the same text typed today, apart from two that are described at the end.
- **Plans are as before.** On 600 random classes, 4,200 replies were the same, byte for byte, as those of the builds from before each of the last two features.
- **Two copies on one database.** They started together, and ran 150 rounds of races: one name added or renamed twice, and a correction, a mark or a practice against a delete. No name was shared, no mark was orphaned, and nothing got a 500. A replaced token ended at once on the other copy.
- **Keys and tokens.** An idempotency key was reused with another body, path, teacher and copy, and by a student. A teacher began a write, was deleted, and finished sending it 20 s later, and it was refused. A changed `ADMIN_TOKEN` ended the old one and no other. No token was in the log.
- **A slow or absent database.** With the marks locked for 36 s, the calls that needed them got 503 or 504 after 30 s, and neither write was done later. While Postgres was stopped a practice got 503, and the same server then recovered with its marks.
- **Load.** 200 students asked for their practices at once, in a school of 500 moves, and all had them in 6 s. One student sent 900 heavy practices and read none, which slowed a teacher's from 0.5 s to 5 s, and nobody else was refused. With `STET_MEMORY` at 512 MB, the server stayed under 370 MB.
- **Larger classes than before.** Of 1,481 drills from 20 to 60 moves, all but 6 were the best by an exact search, and those were one phrase longer. Over 16,500 practices, a higher limit only gave a worse one where the loop of `/drill` took over (question 4). Of 175 classes made from 3 to 12 hidden drills with odd beats, 7 got one drill more than that.
- **The rest.** README.md's example as it's written, 653 accounts by pages with a delete between pages, `HEAD`, and a method override.

### For the owner to decide
An owner could fairly have wanted each of these, but a user could be worse off. Moves are of 8 beats on the left foot unless it says otherwise.

8. **Should an 8-beat move begin on count 1 when that costs nothing?** Ann finds Tap (4 beats), Kick (4 beats) and Right turn shaky, all in `open`, and recorded in that order. Her drill and her practice are Tap, Right turn, Kick, so she drills the turn from count 5, across two phrases. Tap, Kick, Right turn is just as short, and is what she gets if Right turn was recorded before Kick.
9. **Should the suggestion lead the class into a new dead end?** Ann finds Right turn (`open` to `open`) shaky, and hasn't learned Suzie Q (`apart` to `apart`) or Setenta (`open` to `hammerlock`). The suggestion is Setenta, which brings nothing into the drill, can't be looped, and takes the dead ends from 0 to 1. It wins because it starts in a hold that she knows.
10. **Should being stuck on the wrong foot count in the hold where the class begins?** Ann finds Right turn shaky, and knows Half basic (4 beats, `open` on the left to `open` on the right). She can do nothing after Half basic, but `/dead-ends` is empty, since nothing enters `open` from another hold. Once she knows Open break (`closed` to `open`), it lists `open` on both feet.
11. **Should a teacher be able to correct an account?** No route changes a name or a role, and `PUT` and `PATCH` get 405. To mend a misspelt name, or make a student a teacher, the account has to be deleted and added again, which deletes all of their marks.
12. **Should a rollback be allowed to save untidy holds?** An older build still starts on today's database, and only its curly punctuation is refused. Under e38f192, Wrap was saved from `open` to `cuddle` with U+200B after it. Back on today's build, Wrap was `no_way_back` though Ann knew Unwrap (`cuddle` to `open`), and `/dead-ends` showed what looks like `cuddle`. Sending the move back as it's shown mended it.

The two holds that the migrations spelt differently each had a Greek iota subscript (U+0345), then an invisible character, and then a combining mark. For example, U+1FB3 U+200B U+0301 that e38f192 saved becomes `αί`, and typed today it's `άι`. That isn't counted as a bug, since it takes an older build and text that no teacher would have.
