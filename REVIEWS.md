# Reviews

## 2027-01-08, of 42de7ac

I found two small bugs in what the page shows, and none in the chorus, the answers, the score or the best.

### Bugs

1. **On a phone 320 px wide, the Glass Cicada's lesson is printed over the top bar.**
   - Input: on a screen of 320 by 568, join, and choose the Glass Cicada's card.
   - Right: both can be read. The ticket asks that a lesson's words stay readable on a phone.
   - Seen: the lesson begins 19 px above the forest. "Glass Cicada:" lands on "No beat" and "0 of 8 answered", and hides part of the latter, for as long as the lesson is open. It sticks out by 5 px at 360 by 560, and fits at 375 by 553 and 390 by 664.
2. **The caption says that the beat is lost while the player has one.**
   - Input: make calls of 0.5 s at 1, 4 and 7 s. Begin a fourth at 10.4 s, and hold it for 3.6 s.
   - Right: the caption tells of the new beat. By README.md, the old one lapses at 13.9 s, and the last three calls set one of 3.4 s as the fourth ends. A call begun by 14.3 s is on that beat.
   - Seen: from 14.0 to 14.3 s, the top bar says "Beat 3.4 s" and the cue says "Now", but the caption says "Now you're late, and the beat is lost." A call in that time does keep the beat. The mistake can't last over half a second.

### For the owner to decide

README.md gives the first two as rules, so I don't count them as bugs.

- **Should an answer be allowed out of its animal's range?** The ticket wants it at full size round the middle of its band, and SPEC.md keeps every call in range. The range wins. At 2 s, a slide from 440 to 220 Hz came back from the Owl as 262 to 131 Hz, a full octave but well above the middle of its band (131 to 175 Hz). A slide of three octaves, from 880 to 110 Hz, came back as 554 to 131 Hz, or just over two. In random play with many wide tunes, 37 of 174 answers were squeezed.
- **Should an old habit of the player's outweigh a real voice?** In three mornings of level calls, 2 of 1,103 animal calls began in a band where another animal was calling, though their range had a silent one. Both were the Cicada's.
- **Is 320 px a width to support?** Besides bug 1, the longest captions there are 16 px taller than their room, which is taken from the forest.

### What I tried

All of it was on the built page in Chromium.

- **The proved rules,** read back from the picture and the chart, through four whole mornings of random imitations, two of them on a beat. In 1,566 calls, none left its range or overlapped the same animal's last. Every answer followed its tune to a cent, came in time, and was its call's only one. No solo had an animal in it, and the scores and the counts of calls and answers added up.
- **The ticket's cases.** 1, 2 and 4 to 7 came out as written, and 1 in the real sound too. In 3 the Dove chose another band, and sang the same intervals there. For 8, I measured all eight lessons at twelve screen sizes, and looked at pictures of the Owl's and the Cicada's.
- **Real mouse, key and touch events:** a drag out of the forest, two buttons, two fingers, a call held past its breath, P in the middle of a call, and a finger down and taps at sunrise. A morning of 1,500 taps counted them all.
- **The best:** higher, lower and zero scores in turn, bad saved text, a score saved from another window, and storage that's blocked.

I didn't try a real phone or another browser, or listen to the voices.

## 2027-01-08, again, of a4e47e1

The code is the same, so the two bugs above are still open. Looking where that review didn't, I found two more small ones, both in the controls.

### Bugs

1. **The notice that every animal has answered blocks calls, and can cost the player their beat.**
   - Input: on a touch screen of 390 by 664, imitate the eight animals in turn, one every 6 s from 34 s on, with the Howler last. When the cue next says "Now", press and hold at 73 Hz, 100 px from the left.
   - Right: a roar on the beat. README.md says that pressing and holding in the forest calls.
   - Seen: no call, and then "Now you're late, and the beat is lost." For 5 s the notice lies across most of the forest's width, from 58 to 109 Hz, and hides the Howler as it answers. The same press at 131 Hz, above the notice, kept the beat.
2. **After a click on a notice's words or on a tooltip, Space and the arrows do nothing.**
   - Input: at 1280 by 720, click the words of "Every animal answered you", or of the notice that there's no sound. Or hover over Mute, and click its tooltip, which reaches into the forest. Then hold Space.
   - Right: a call. README.md says that a click on "anything else during play" hands the keys back to the forest.
   - Seen: no call, even after the notice has gone, while the morning runs on. P still works, and a click in the forest brings the keys back. Closing a notice by its × does no harm.

### For the owner to decide

- **Is larger text to be supported on a phone?** At 390 by 664, with the browser's font at 20 px in place of 16, the help button is off the screen and can't be scrolled to, and the Cicada's lesson runs into the top bar. At 24 px, Mute is off the screen too.
- **And high-contrast themes?** With forced colors in a light theme, the sky is white, and the player's own calls can hardly be seen. In a dark one, the chosen card's name is black on dark green, and I couldn't see the cue's gold bar, though its countdown shows.

### What I tried

All of it was on the built page in Chromium, and apart from the above it was right.

- **The proved rules on the beat, the kept time, patience, rests, hurrying and fading habits,** through seven whole mornings, against a check written from README.md. They had 2,704 animal calls, and 19 calls of mine at or just past the edge of the beat. A wait can pass an animal's patience by up to 18 ms, which is less than one step of the clock. Every figure in the sunrise's table added up. The help's "two seconds in every six" scored 55 to 62 s.
- **The keyboard alone:** joining, an answer from all eight, choosing a card, Tab in the middle of a call, Caps Lock, and keys held through sunrise.
- **The dialogs:** a double click on Pause, sorting each column, Start over, and Escape at sunrise.
- **The sound:** at 8, 16 and 96 kHz, with no audio worklet, after 21 quick presses of M, after the tab was hidden and frozen in the middle of a call, and after leaving the page and going Back.
- **Screens:** 22 sizes from 360 px wide up, phones on their sides among them. The longest captions never changed the forest's height. At 667 by 331 the cards have to be scrolled to, and a call's pitch is still right once they are.
- **Long and slow runs:** twelve mornings in a row and ten minutes on the welcome, by a quickened clock, with no error and the heap under 6 MB. With the processor slowed six times, the clock lost about a second in 48, and a beat held.

I didn't try a real phone, another browser or a screen reader, or listen to the voices.
