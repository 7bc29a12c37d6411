# Notes

## Open questions
SPEC.md is a short brief. These are the readings that were chosen, for the owner to confirm.
- **Which moves are "requested"?** Every move that at least one attendee marked shaky, and any that the teacher adds for the night. A shaky move is drilled even if another attendee never learned it, and the drill names those attendees.
- **Which moves are "familiar"?** Those that every attendee marked known. So one newcomer who has marked nothing leaves the class with no familiar moves.
- **What if the requested moves don't all fit in one loop?** The drill is the loop that has the most of them, and the rest are listed.
- **May a requested move come twice?** Yes, where familiar moves can't make a join or fill the last phrase. Leaving a move out would be worse.
- **Must each move begin on count 1?** No. Only the whole drill has to be a whole number of phrases.
- **Is a pair of holds that only lead to each other a dead end?** No, since each can be left. A requested move that leads into such a pair is still listed as left out.
- **One school or many?** One. All of its teachers share its moves and students, and a class is whoever attends.

## Rules that must always hold
1. Each move of a drill starts in the hold and on the foot where the last one ended, including where the loop closes.
2. A drill lasts a whole number of eight-beat phrases.
3. Every requested move is in the drill, or is listed with the true reason why it couldn't be connected. No other loop would have had more of them.
4. Nobody is led into a move that they don't know, unless it's one of the requested moves.
5. A hold is called a dead end just when the class can enter it and can never leave it.
6. Only I change my marks, and only teachers and I see them. Only teachers change the moves and the accounts.
