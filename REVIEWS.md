# Reviews

## 2027-01-08, after links were added (8a363a0)

Two bugs, in a remark and in the layout. No wrong flow, sum, budget or link was found.

### Bugs

**1. The remark tells of a tie and a leap, when there's neither.**

- *Input:* load `#one-bridge/Chapel-Bandstand=0`, and draw Mill to Chapel, a second bridge such as the lesson asks for. Or, with no link, in Village close Church to Stadium and Market to Church, and then draw Market to Church again. Each time, the new walkway leads to a plaza that has no way on.
- *Right answer:* the flow stays the same, and the remark doesn't say that other walkways are just as narrow. The same ones are marked before and after: Quay to Statue, or in Village, Lower to Pond and Market to Pond. README.md says that lines which mark the same walkways count as one, and the scoreboard rightly shows no tie.
- *What it did:* "Still 12 a beat. Another set of walkways is just as narrow, and the line has leapt to it." In Village it's the same, at 6. The student is sent looking for a second bottleneck that isn't there. In random positions, 26 of 11,648 moves got this false remark.

**2. On a phone that's held sideways, the scoreboard reaches over the town.** This one is small.

- *Input:* load the page on a touch screen of 740 by 360, which is the ticket's 360 by 740 on its side. Then make it 740 by 280, as if an address bar took the rest.
- *Right answer:* the town's names and labels are clear of the panels and can be read. README.md says that on a phone, names keep clear of the panels.
- *What it did:* Riverside's sum and caption take four lines, with "= 17" on a line of its own. At 360 high, the names Clock, Chapel and Terrace are under the scoreboard's shade, and can hardly be read. At 280 high, "Goal 23" is printed over the labels of Bandstand to Terrace and Terrace to Stadium. At 780 by 360 the sum fits. Labels also meet the panels at 640 by 280, 568 by 270 and 480 by 320.

### For the owner to decide

README.md or the ticket allows each of these, but they could hurt someone.

- **Should Back throw away a student's work?** Load `#village/Market-Church=4`, and widen Market to Church and Market to Pond, for a flow of 12. Paste `#paris`, which is refused, and press Back to put the address right. The first link opens again, at 10, with no warning and nothing to undo.
- **Should a link wipe a town that isn't on the screen?** Change Village, go to Riverside, and paste a link to Village. The earlier work there is gone for good, though even Start over can be undone.
- **Should a stray last character spoil a link?** `#village/` is refused, and so is `#village/Market-Church=4.`, as copied from the end of a sentence. A class that loads it gets Riverside, and the remark doesn't say what was wrong.

### What was tried

The built page was run in Chromium with a software GPU, and not on a real phone or in another browser.

- About 1,900 random clicks, drags, keys, undos, changes of town, hunts, and links that were copied, shuffled, recapitalized and pasted. After each, the widths, budget, Undo, sum, flow and count of ties matched a separate model that tries every line.
- Over 20 odd endings, such as huge numbers, signs, escapes and stray characters. A link pasted in the middle of a drag, Back, leaving the page and returning, 130 undos in a row, and a clipboard that's missing or refuses.
- 35 sizes of touch screen, some with a sum of 17 widths, 1,024 ties or 127 spare. Every button and town's tab stayed on the screen, and clear of the rest.
- Through the rules alone: Show me to its end from 150 random positions, each step of which came back the same from its link. Also 100 evenings from links, with moves on the way. All ended but five, which had a flow of 0.
