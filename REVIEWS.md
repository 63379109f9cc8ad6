# Reviews

## 2027-01-09, of 2f9fc5c

### What was tried
All of it was on the built page, in Chromium.
- 152 random games, 80 of them practice, with locks, hints, taking back, reloads and switches of strength, some while the page was thinking. A solver written for this review judged the verdicts, the panel's fractions, the hints, the slips, the summaries, the score and the page's last turns. They all agreed. It also found that whoever starts can win all 101 boards, on either side.
- Two tabs, Back and Forward, odd addresses, edited and broken saves, storage that's full or blocked, double presses, the keys, and quick steps through the film, with and without reduced motion.
- Windows from 320 to 1280 wide. At 360 by 640 the cord fits, and nothing covers a crossing's button on any board. On 11 crossings, with the processor slowed six times, Hint took 0.6 s and Look back 0.7 s.

### Bugs
**1. Back can bring back an older copy of the game, so that it counts twice, or loses its help.** It takes opening the same link twice in one tab, so it will be rare.

Input: with no score saved, and as Knot starting against Sharp, open `?board=313`, put 4 over, and wait for the answer. Go to another page in that tab, and then open `?board=313` again, as from a bookmark. The game comes back with its two turns. Then do one of these:

| Then | Right answer | What the page did |
|-|-|-|
| Win by following Hint, which scores "1 won (1 with help)". Press Back twice. | A fresh game, since a finished one "is counted exactly once". | Showed the finished game at turn 3 again. Winning it again scored "2 won (2 with help), 0 lost". |
| Press Hint. Press Back twice, and win with no more hints. | "1 won (1 with help), 0 lost", since a win is helped if "in that game, you … got any hint". | "1 won, 0 lost". |
| Play two more turns, so that six are listed (tried on 222122, against Gentle). Press Back twice, and reload. | Six turns, since a game "comes back in its tab as it stood". | Two turns, with no notice. Only going Forward twice brought back the six. |

README.md lets a game that the browser copies into another tab go on as two. This is one tab, and the player asked for no copy.

### For the owner to decide
These are gaps that README.md or a claim leaves open, and each was seen.
- **A save that's edited by hand is believed** about help, practice and the strength of each turn. Practice with a hint, edited to say neither, was counted as an unhelped win. A turn that Sharp would never play is accepted if the save calls it Gentle's. Only the player's own score is at stake, and that can be edited too.
- **A game that's copied to a second tab counts twice.** One game, copied after two turns, gave "0 won, 2 lost".
- **One bad value in the saved score empties the score and the cabinet, with no message.** `{"wins":3,"tied":["trefoil",7]}` showed no wins and no knots. The old text is kept under `record.unread`, where a player wouldn't find it.
- **At 320 wide, the film's controls make the page 355 wide,** so that Skip is partly off the screen until it's scrolled sideways. Nothing promises that width, and 360 is fine.

## 2027-01-09, of 2956b40

A second review of the same code, which looked where the first didn't. The first one's bug is still open.

### What was tried
The released page, in Chromium, with touch and phones emulated. Apart from what's listed below, it all held.
- Look back at 360 by 640, for anything that covers something else, at all 1,491 turns of 141 random games on all 101 boards. On every board, what a touch would hit across the face of each crossing's button, with one crossing picked.
- The film, by tests that weren't committed. Every cord that a game can tighten to (1,439, counting each size of board apart) was checked at all 81 poses of the last pull, for its determinant, clear crossings and staying in the picture. Every ending on seven crossings was checked at each notch of its earlier steps, for its Jones polynomial too.
- Double taps and clicks on buttons that give way to others, runs of quick presses, and keys pressed in New game, on the slider, as capitals, or with Ctrl, Alt or Meta.
- A tab frozen while the page was thinking, a restart of the browser, and coming Back to a game after another tab had changed the score.
- Phones held sideways, and forced colors.
- Forty games in one tab, which took under 1 MB more memory after the first ten. With the processor slowed four times, an 11-crossing film paused 0.3 s as the last crossing was decided, and then ran at about 27 ms a frame.

### Bugs
**1. On a phone, Look back's arrow buttons can hide the better turn's label on the cord.** It's minor, since the sentence in the ring is right, and nothing is lost.

Input: on a touch screen of 360 by 640, with a friend and Knot starting, open `?board=2122`. Put 1, 2, 4, 5, 6 and 7 over, and then 3 under. Press Skip, and Look back, which opens at turn 7.

Right answer: crossing 3 has a ring labeled "under" and a dashed square labeled "over", as it does at 1280 wide. README.md says "The turn played and any better one are marked differently on the cord."

What the page did: Previous turn covers the whole word "over", the bottom of the square and a piece of the cord. The only word left on the dashed square is "under", which is the losing choice. The word can't be read at 390 or 430 wide either. In the random games, an arrow overlapped a label 112 times, and covered more than half of it 5 times.

### For the owner to decide
- **On a small phone held sideways, the whole cord can't be seen at once.** At 640 by 280, which leaves room for the browser's bars, practice starts with the bottom 48 px of the cord off the screen, including part of crossing 1 on 222122. README.md promises the whole cord "on a phone", but the only size that it names is upright. At 640 by 360 and 844 by 340 it fits.
- **With forced colors, as in Windows' high contrast, decided crossings keep their numbers during play.** They're drawn larger than the undecided ones, and on top of the place where the strands cross. Nothing promises that mode, and a game can still be played in it.
