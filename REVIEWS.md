# Reviews

## 2027-01-09, of 2f9fc5c

### What was tried
All of it was on the built page, in Chromium.
- 152 random games, 80 of them practice, with locks, hints, taking back, reloads and switches of strength, some while the page was thinking. A solver written for this review judged the verdicts, the panel's fractions, the hints, the slips, the summaries, the score and the page's last turns. They all agreed. It also found that whoever starts can win all 101 boards, on either side.
- Two tabs, Back and Forward, odd addresses, edited and broken saves, storage that's full or blocked, double presses, the keys, and quick steps through the film, with and without reduced motion.
- Windows from 320 to 1280 wide. At 360 by 640 the cord fits, and nothing covers a crossing's button on any board. On 11 crossings, with the processor slowed six times, Hint took 0.6 s and Look back 0.7 s.

### Bugs
**1. Back can bring back an older copy of the game, so that it counts twice, or loses its help.** It takes opening the same link twice in one tab, so it will be rare.

Input: with no score saved, and as Knot starting against Sharp, open `?board=313`, put 4 over, and wait for the answer. Go to another page in that tab, and then open `?board=313` again, as from a bookmark. The game comes back with its two turns. Then do one of these:

| Then | Right answer | What the page did |
|-|-|-|
| Win by following Hint, which scores "1 won (1 with help)". Press Back twice. | A fresh game, since a finished one "is counted exactly once". | Showed the finished game at turn 3 again. Winning it again scored "2 won (2 with help), 0 lost". |
| Press Hint. Press Back twice, and win with no more hints. | "1 won (1 with help), 0 lost", since a win is helped if "in that game, you … got any hint". | "1 won, 0 lost". |
| Play two more turns, so that six are listed (tried on 222122, against Gentle). Press Back twice, and reload. | Six turns, since a game "comes back in its tab as it stood". | Two turns, with no notice. Only going Forward twice brought back the six. |

README.md lets a game that the browser copies into another tab go on as two. This is one tab, and the player asked for no copy.

### For the owner to decide
These are gaps that README.md or a claim leaves open, and each was seen.
- **A save that's edited by hand is believed** about help, practice and the strength of each turn. Practice with a hint, edited to say neither, was counted as an unhelped win. A turn that Sharp would never play is accepted if the save calls it Gentle's. Only the player's own score is at stake, and that can be edited too.
- **A game that's copied to a second tab counts twice.** One game, copied after two turns, gave "0 won, 2 lost".
- **One bad value in the saved score empties the score and the cabinet, with no message.** `{"wins":3,"tied":["trefoil",7]}` showed no wins and no knots. The old text is kept under `record.unread`, where a player wouldn't find it.
- **At 320 wide, the film's controls make the page 355 wide,** so that Skip is partly off the screen until it's scrolled sideways. Nothing promises that width, and 360 is fine.
