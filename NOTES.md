# Notes
README.md explains *requested*, *familiar*, *stuck* and *turn*.

## Open questions
None.

## Rules that must always hold
1. In every drill, each move starts in the hold and on the foot where the last one ended, including where the loop closes. It lasts a whole number of eight-beat phrases, and has only requested and familiar moves. A practice's drills are within the limit that was asked for.
2. Every requested move is in a drill, or is listed with the true reason why it isn't. On `/drill`, no other loop would have had more of them. A practice only lacks one if it's excluded, or if no loop within the limit could hold it.
3. An excluded move is never danced or suggested.
4. A turn begins on count 1 if any step of its drill begins in that hold and on that foot on count 1. Only the order of the steps changes for this, and the first stays first.
5. A hold is called a dead end just when the class can enter it and can never leave it.
6. No other move that could be suggested would leave fewer moves stuck. Among those that leave as few, none would leave fewer out of `/drill`.
7. No part of a planning query is silently ignored.
8. A student who names no attendee gets exactly the practice that a teacher would get for that student with the same choices.
9. Only I change my marks, and only teachers and I see them. Only teachers change the moves and the accounts.
10. A student can save nothing but one mark for each move, so no student can fill the database. Asking for a practice saves nothing and changes no mark.
11. Any hold that the service accepts can be sent back as it's shown, and is then the same hold. Two holds that differ only in the kind of apostrophe, quotation mark or dash that README.md lists are one hold, whenever they were recorded.

## Other rules
### The class
- There's one school. All of its teachers share its moves and students, and a class is whoever attends. Any account can attend and mark moves, even a teacher's.
- A shaky move is drilled even if another attendee never learned it.
- One newcomer who has marked nothing leaves the class with no familiar moves. A plan doesn't name the attendee who keeps a move from being familiar.
- An excluded move is only listed as left out if it's shaky, and then the suggestion's `left_out` counts have it too. The left-out moves are in the order that they were recorded, whatever their reasons.
- Attendance and drills aren't saved. The same moves, marks and query always give the same drills.

### Drills and practices
- When two loops have equally many requested moves, `/drill` gives the one with the earliest recorded move. If no requested move can be looped, its drill has no steps and lasts 0 beats.
- A drill begins with its earliest recorded requested move.
- A requested move may come twice, where familiar moves can't make a join or fill the last phrase. On `/drill`, a long familiar run is preferred to a repeat. In a practice, a requested move may also come again, or be in several drills, to fit the limit or to save a phrase.
- A turn that's moved for rule 4 goes to the last place in its drill where it would begin on count 1.
- Each drill of a practice has a requested move that no other has, and no two that pass through the same hold and foot would together fit the limit.
- If the loop of `/drill` fits the limit and has just one requested move, the practice gives that move the fewest phrases of any loop that holds it.
- The next drill of a practice is always the one with the most attendees' shaky marks on moves that no earlier drill has. A tie goes to the one with the earliest recorded requested move that's in no other drill, earlier or later.

### Dead ends and the suggestion
- A dead end is a hold and a foot. A way out on the other foot only counts if the class has a move that changes feet in that hold. It's `entered_by` each of the class's moves that ends there and starts anywhere else, even on the other foot.
- A dead end has to be entered from another hold, so being caught on the wrong foot isn't reported in a hold that none of the class's moves leads into. Two holds that only lead to each other aren't dead ends either, though a requested move that leads into them is stuck.
- A stuck move's *way back* is a run from its end to its start with no excluded move, and the *easiest* have the fewest moves that are neither requested nor familiar.
- Ties under rule 6 go, in turn, to the move that's on an easiest way back for the most stuck moves, that starts where one of the class's moves starts or ends, that leaves the fewest dead ends, that can be looped, that the fewest attendees have to learn, and that was recorded first. So the suggestion may bring nothing in and make a new dead end. It's null if every move is requested, familiar or excluded.

### Planning queries
- An attendee, or an included or excluded move, that doesn't exist gets 400, and one that's named twice counts once. A second `max_phrases` gets 400, even if it's the same, and so does an empty `attendee=`.
- A student who names another attendee gets 403 whether or not that account exists, so they can't tell which accounts do.
- A query with several faults is refused for the first of these: a name that the route doesn't take, an id that can't be read, the attendees, a move that doesn't exist, a move that's both included and excluded, and `max_phrases`.
- The error names the first name that the route doesn't take. A name is matched after its percent escapes are decoded, and an empty one, as in `&=3`, gets 400 too.

### Moves and their names
- A hold isn't declared, and exists once a move names it.
- Two moves can't share a name. A name or a hold can't be made only of spaces and invisible characters, and a control character is reported before its other flaws.
- Correcting a move keeps its marks. Deleting a move or an account deletes its marks.

### Moves that an older build saved
- A blank name or hold, or a hold of over 60 characters, stays until its move is corrected, and the correction has to mend it.
- If two saved moves share a name, both stay, and one has to be renamed when it's next corrected. No other move can take the name while either has it.
- After a rollback, an older build can save a hold that today's would have tidied, such as one with an invisible character. It doesn't connect to the tidy hold until its move is corrected.
- A saved hold with a Greek iota subscript (U+0345), an invisible character and a combining mark in a row may be spelt differently from the same text typed today, and is then another hold.

### Accounts and tokens
- An account's name and role can't be corrected. It has to be deleted and added again, which loses its marks.
- Any teacher can add, delete or replace the token of any account, apart from the admin's, and sees each token that they hand out. So rule 9 holds of whoever has my token, and a teacher who replaced it could change my marks, though I'd notice that mine had ended.
- A request that began before its token ended may still be carried out, for a few seconds.
- A teacher's write to the moves or the accounts is done once for each `idempotency-key` header, for a day. Marks and new tokens ignore that header, so each is done whenever it's sent, and removing a mark twice gets 404 the second time.
- `/healthz` doesn't check the database.
