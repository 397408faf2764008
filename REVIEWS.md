# Reviews

The three bugs below have been fixed, and a tap on a name now counts as its place. The owner settled the other questions as the page behaved, and README.md has those rules.

## 2027-01-08, after links were added (8a363a0)

Two bugs, in a remark and in the layout. No wrong flow, sum, budget or link was found.

### Bugs

**1. The remark tells of a tie and a leap, when there's neither.**

- *Input:* load `#one-bridge/Chapel-Bandstand=0`, and draw Mill to Chapel, a second bridge such as the lesson asks for. Or, with no link, in Village close Church to Stadium and Market to Church, and then draw Market to Church again. Each time, the new walkway leads to a plaza that has no way on.
- *Right answer:* the flow stays the same, and the remark doesn't say that other walkways are just as narrow. The same ones are marked before and after: Quay to Statue, or in Village, Lower to Pond and Market to Pond. README.md says that lines which mark the same walkways count as one, and the scoreboard rightly shows no tie.
- *What it did:* "Still 12 a beat. Another set of walkways is just as narrow, and the line has leapt to it." In Village it's the same, at 6. The student is sent looking for a second bottleneck that isn't there. In random positions, 26 of 11,648 moves got this false remark.

**2. On a phone that's held sideways, the scoreboard reaches over the town.** This one is small.

- *Input:* load the page on a touch screen of 740 by 360, which is the ticket's 360 by 740 on its side. Then make it 740 by 280, as if an address bar took the rest.
- *Right answer:* the town's names and labels are clear of the panels and can be read. README.md says that on a phone, names keep clear of the panels.
- *What it did:* Riverside's sum and caption take four lines, with "= 17" on a line of its own. At 360 high, the names Clock, Chapel and Terrace are under the scoreboard's shade, and can hardly be read. At 280 high, "Goal 23" is printed over the labels of Bandstand to Terrace and Terrace to Stadium. At 780 by 360 the sum fits. Labels also meet the panels at 640 by 280, 568 by 270 and 480 by 320.

### For the owner to decide

README.md or the ticket allows each of these, but they could hurt someone.

- **Should Back throw away a student's work?** Load `#village/Market-Church=4`, and widen Market to Church and Market to Pond, for a flow of 12. Paste `#paris`, which is refused, and press Back to put the address right. The first link opens again, at 10, with no warning and nothing to undo.
- **Should a link wipe a town that isn't on the screen?** Change Village, go to Riverside, and paste a link to Village. The earlier work there is gone for good, though even Start over can be undone.
- **Should a stray last character spoil a link?** `#village/` is refused, and so is `#village/Market-Church=4.`, as copied from the end of a sentence. A class that loads it gets Riverside, and the remark doesn't say what was wrong.

### What was tried

The built page was run in Chromium with a software GPU, and not on a real phone or in another browser.

- About 1,900 random clicks, drags, keys, undos, changes of town, hunts, and links that were copied, shuffled, recapitalized and pasted. After each, the widths, budget, Undo, sum, flow and count of ties matched a separate model that tries every line.
- Over 20 odd endings, such as huge numbers, signs, escapes and stray characters. A link pasted in the middle of a drag, Back, leaving the page and returning, 130 undos in a row, and a clipboard that's missing or refuses.
- 35 sizes of touch screen, some with a sum of 17 widths, 1,024 ties or 127 spare. Every button and town's tab stayed on the screen, and clear of the rest.
- Through the rules alone: Show me to its end from 150 random positions, each step of which came back the same from its link. Also 100 evenings from links, with moves on the way. All ended but five, which had a flow of 0.

## 2027-01-08, a second look at the same code (8ad9a21)

One new bug, in how the crowd is directed. The two above are still open, and weren't tried again.

### Bugs

**3. A backlog stands all evening beside an empty walkway that has room all the way to the stadium.**

- *Input:* open Village. Right-click Upper to Market three times, click Market to Church twice, and click Lower to Pond twice. The flow is 5 + 6 = 11, and Market's old jam is now beyond the line. Choose Fast, and watch. Make the moves by hand, since a link starts an evening with no jam.
- *Right answer:* the jam drains by way of Pond, at one fan a beat, and its tag goes. Market to Pond reads 0/2, Pond to Orchard 6/7, and Orchard to Stadium 6/9. README.md says "An old jam drains unless the flow fills every way on from it", and "Spare fans press on wherever there's room". The help says that a backlog can stand "for as long as the ways on from it are full".
- *What it did:* nobody took Market to Pond. Market's tag read "509 backlog" on beats 1,202, 2,912, 4,640 and 6,368, in an evening of 7,809. The exact number depends on when the moves are made. A student sees a big jam at the mouth of an open, empty walkway, and the help's reason for it is untrue. The flow and the sum are right, and everyone gets in at the end.
- *A walkway that's drawn to relieve a jam can be ignored too.* In Village, narrow Church to Stadium to 2, wait 400 beats, widen it to 3, and draw Church to Pond. That reads 0/1, with room beyond it, but Church still had "260 backlog" 6,000 beats later.
- *How often:* 33 of 2,000 random runs of up to 30 moves came to a position where a plaza had room ahead that the crowd isn't directed to. There were some in every town. That count comes from the crowd's directions, and the plaza needn't have had a jam.

### For the owner to decide

README.md allows both of these.

- **Should a tap on a plaza's name count as a tap on the plaza?** At 390 by 800, in a hunt, none of the 50 names that are shown moved its plaza. Riverside's "Market" widened a walkway instead. A change of widths forgets the finds, and the remark doesn't say that one was made.
- **Should the end of an evening replace a hunt's remark?** Load `#village/Market-Church=5/Market-Pond=3`, start a hunt, click Market, and let the evening run out, which takes about five minutes at the steady pace. "You've found 2 of 5", which is shown nowhere else, gives way to "Full house! … The next crowd is on its way." That's still there once the next evening has begun.

### What was tried

The built page was run in Chromium with a software GPU, and not on a real phone or in another browser. Nothing else here went wrong.

- The keyboard: closing the walkway that has the focus, drawing with Enter, the menu key, and shortcuts on the tabs and behind the help. A pen, and drags that end on a button or outside the window.
- An evening's end: cutting fans off, opening and closing their way during the match, a move during the match, and the start of the next evening.
- Losing the GPU in a hunt, leaving a town during Show me, and choosing the open town's tab in a hunt. The GPU's buffers didn't grow over 45 links and 45 changes of town.
- 14 sizes of desktop window, in a hunt and outside one, with fans cut off. Walkways' labels in 20 random positions, on two sizes of phone.
- Through the rules alone: 300 fresh evenings in random positions all opened at their flow, with no tag. Show me never lowered the flow from 300 more. It gave up short of the goal twice, and no single move onto the line would have helped. No walkway that can be drawn cuts through the stadium.
