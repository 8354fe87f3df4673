# Reviews

## 2027-01-08, of 42de7ac

I found two small bugs in what the page shows, and none in the chorus, the answers, the score or the best.

### Bugs

1. **On a phone 320 px wide, the Glass Cicada's lesson is printed over the top bar.**
   - Input: on a screen of 320 by 568, join, and choose the Glass Cicada's card.
   - Right: both can be read. The ticket asks that a lesson's words stay readable on a phone.
   - Seen: the lesson begins 19 px above the forest. "Glass Cicada:" lands on "No beat" and "0 of 8 answered", and hides part of the latter, for as long as the lesson is open. It sticks out by 5 px at 360 by 560, and fits at 375 by 553 and 390 by 664.
2. **The caption says that the beat is lost while the player has one.**
   - Input: make calls of 0.5 s at 1, 4 and 7 s. Begin a fourth at 10.4 s, and hold it for 3.6 s.
   - Right: the caption tells of the new beat. By README.md, the old one lapses at 13.9 s, and the last three calls set one of 3.4 s as the fourth ends. A call begun by 14.3 s is on that beat.
   - Seen: from 14.0 to 14.3 s, the top bar says "Beat 3.4 s" and the cue says "Now", but the caption says "Now you're late, and the beat is lost." A call in that time does keep the beat. The mistake can't last over half a second.

### For the owner to decide

README.md gives the first two as rules, so I don't count them as bugs.

- **Should an answer be allowed out of its animal's range?** The ticket wants it at full size round the middle of its band, and SPEC.md keeps every call in range. The range wins. At 2 s, a slide from 440 to 220 Hz came back from the Owl as 262 to 131 Hz, a full octave but well above the middle of its band (131 to 175 Hz). A slide of three octaves, from 880 to 110 Hz, came back as 554 to 131 Hz, or just over two. In random play with many wide tunes, 37 of 174 answers were squeezed.
- **Should an old habit of the player's outweigh a real voice?** In three mornings of level calls, 2 of 1,103 animal calls began in a band where another animal was calling, though their range had a silent one. Both were the Cicada's.
- **Is 320 px a width to support?** Besides bug 1, the longest captions there are 16 px taller than their room, which is taken from the forest.

### What I tried

All of it was on the built page in Chromium.

- **The proved rules,** read back from the picture and the chart, through four whole mornings of random imitations, two of them on a beat. In 1,566 calls, none left its range or overlapped the same animal's last. Every answer followed its tune to a cent, came in time, and was its call's only one. No solo had an animal in it, and the scores and the counts of calls and answers added up.
- **The ticket's cases.** 1, 2 and 4 to 7 came out as written, and 1 in the real sound too. In 3 the Dove chose another band, and sang the same intervals there. For 8, I measured all eight lessons at twelve screen sizes, and looked at pictures of the Owl's and the Cicada's.
- **Real mouse, key and touch events:** a drag out of the forest, two buttons, two fingers, a call held past its breath, P in the middle of a call, and a finger down and taps at sunrise. A morning of 1,500 taps counted them all.
- **The best:** higher, lower and zero scores in turn, bad saved text, a score saved from another window, and storage that's blocked.

I didn't try a real phone or another browser, or listen to the voices.
