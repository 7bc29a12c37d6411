# Notes

## Open questions
None.

## Rules that must always hold
1. Each move of a drill starts in the hold and on the foot where the last one ended, including where the loop closes.
2. A drill lasts a whole number of eight-beat phrases.
3. On `/drill`, every requested move is in the drill, or is listed with the true reason why it isn't. No other loop would have had more of them.
4. Nobody is led into a move that they don't know, unless it's one of the requested moves.
5. A hold is called a dead end just when the class can enter it and can never leave it.
6. Only I change my marks, and only teachers and I see them. Only teachers change the moves and the accounts.
7. A student can save nothing but one mark for each move, so no student can fill the database.
8. Two holds that differ only in the kind of apostrophe, quotation mark or dash that README.md lists are one hold, whenever they were recorded.
9. No part of a planning query is silently ignored.
10. Any hold that the service accepts can be sent back as it's shown, and is then the same hold.
11. Every drill of a practice keeps rules 1, 2 and 4, and is within the limit that was asked for.
12. A requested move is missing from a practice only if it's excluded or no loop within the limit could hold it, and it's listed with the true reason.
13. An excluded move is never danced or suggested.
14. A student who names no attendee gets exactly the practice that a teacher would get for that student with the same choices.
15. Asking for a practice saves nothing and changes no mark.
16. No other move that could be suggested would leave fewer moves stuck. Among those that leave as few, none would leave fewer out of `/drill`.
17. In any drill, a move that lasts whole phrases, and ends in the hold and on the foot where it starts, begins on count 1 if any step of that drill begins there on count 1.
18. Only the order of steps changes for rule 17, and the first stays first. Where every move lasts whole phrases, nothing changes for it.

## Other rules
- There's one school. All of its teachers share its moves and students, and a class is whoever attends.
- The requested moves are those that at least one attendee marked shaky, and any that the query includes. A shaky move is drilled even if another attendee never learned it, and the drill names those attendees.
- The familiar moves are those that every attendee marked known. So one newcomer who has marked nothing leaves the class with no familiar moves. A plan doesn't name the attendee who keeps a move from being familiar, even if that leaves a requested move with no way back.
- The class can dance the requested and the familiar moves, apart from any that the query excludes. Reasons, dead ends and suggestions go by those too.
- An excluded move that's shaky is still requested, so it's listed as left out, and the suggestion's counts have it. Any other excluded move isn't listed. The left-out moves are in the order that they were recorded, whatever their reasons.
- A dead end is a hold and a foot. A way out on the other foot only counts if the class has a move that changes feet in that hold. It's `entered_by` each of the class's moves that ends there and starts anywhere else, even on the other foot.
- A dead end has to be entered from another hold. So being stuck on the wrong foot isn't reported in a hold that none of the class's moves leads into, such as the one where they begin.
- A pair of holds that only lead to each other isn't a dead end, since each can be left. A requested move that leads into such a pair is still listed as left out.
- If the requested moves don't all fit in one loop, `/drill` gives the loop that has the most of them, and the rest are listed.
- A requested move may come twice, where familiar moves can't make a join or fill the last phrase. On `/drill`, a long familiar run is preferred to a repeat. In a practice, a requested move may also come again, or be in several drills, to fit the limit or to save a phrase.
- A move that's moved for rule 17 goes to the last place in its drill where it would begin on count 1.
- When two loops have equally many requested moves, the one with the earliest recorded move is the drill. A drill begins with its earliest recorded requested move.
- If nothing is requested, or nothing requested can be looped, the drill has no steps and lasts 0 beats.
- A practice aims for the fewest drills, and then the fewest phrases in all. The owner has settled that the fewest phrases win over avoiding a repeat, since that's more practice in less time. Each drill has a requested move that no other has, and no two that pass through the same hold and foot would together fit the limit.
- If the loop that `/drill` gives has steps and fits the limit, one of the practice's drills has all of its requested moves. That drill is the loop, step for step, or else has fewer phrases. With just one requested move, it has the fewest phrases of any loop that holds it, and with more it aims for that.
- The next drill of a practice is always the one with the most attendees' shaky marks on moves that no earlier drill has. A tie goes to the one with the earliest recorded requested move that's in no other drill, earlier or later.
- A requested move is *stuck* if it's left out as `no_way_back`, so an excluded one never is. Its *way back* is a run from its end to its start with no excluded move, and the *easiest* have the fewest moves that are neither requested nor familiar.
- The suggestion is picked by rule 16. Ties go, in turn, to the one that's on an easiest way back for the most moves that are stuck now, that starts where one of the class's moves starts or ends, that leaves the fewest dead ends, that can be looped, that the fewest attendees have to learn, and that was recorded first. It's null if every move is requested, familiar or excluded.
- The suggestion may bring nothing in and make a new dead end, since starting where the class has been comes before leaving the fewest dead ends.
- A hold isn't declared, and exists once a move names it. One that was saved with over 60 characters stays until its move is corrected, and the correction has to shorten it.
- Two moves can't share a name. If two that are saved already do, both stay, and one has to be renamed when it's next corrected. No other move can take the name while either has it.
- A name or a hold can't have control characters, or be made only of spaces and invisible characters. A control character is reported before a name's other flaws. A blank one that's already saved stays until its move is corrected.
- In a hold that's already saved, U+2800 counts as a space too, so it connects to the same hold typed today. Saved names are shown as they were.
- After a rollback, an older build can save a hold that today's would have tidied, such as one with an invisible character. It doesn't connect to the tidy hold until its move is corrected.
- A hold that an older build saved with a Greek iota subscript (U+0345), an invisible character and a combining mark in a row may be spelt differently from the same text typed today, and is then another hold.
- An account's name and role can't be corrected. It has to be deleted and added again, which loses its marks.
- Correcting a move keeps its marks. Deleting a move or an account deletes its marks.
- A teacher's write to the moves or the accounts is done once for each `idempotency-key` header, for a day. Marks and new tokens ignore that header, so each is done whenever it's sent, and removing a mark twice gets 404 the second time.
- A request that began before its token ended may still be carried out, for a few seconds.
- Attendance and drills aren't saved. The same moves, marks and query always give the same drills.
- Any account can attend and mark moves, even a teacher's. An attendee, or an included or excluded move, that doesn't exist gets 400, and one that's named twice counts once. A move that's both included and excluded gets 400, and so does a second `max_phrases`, even if it's the same.
- A student who names another attendee gets 403, even for a partner at home, since a practice shows its attendees' marks. That's so whether or not the account exists, so they can't tell which accounts do. An empty `attendee=` isn't the same as none, and gets 400.
- A planning query's names are checked before its values, and the error names the first that the route doesn't take. A name is matched after its percent escapes are decoded, and an empty one, as in `&=3`, gets 400 too.
- Any teacher can add, delete or replace the token of any account, apart from the admin's, and sees each token that they hand out. So rule 6 holds of whoever has my token, and a teacher who replaced it could change my marks, though I'd notice that mine had ended.
- Deleting a teacher doesn't end the tokens that they handed out, since that would lock their students out. A teacher who kept a copy of one, even another teacher's, can use it until it's replaced. Nothing records who handed out a token.
- `/healthz` doesn't check the database.
