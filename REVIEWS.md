# Reviews

## 2027-01-08, at 5963f03

Three small bugs, all in the editor's controls. None loses work that one Undo can't bring back. I found none in the rules of play, links or saving.

### What I tried

This was on the built page in Chromium, with a mouse, keys and emulated touch, unless it says otherwise. I had no real phone or other browser.

- **The rules,** against a separate model written from README.md. 52 random rooms were each opened from a link, copied, won, flipped and played by their hints. Every position, ledger, hint and link agreed. The model's own search also gives each of the sixteen rooms the par that it has.
- **Links** with emoji, quotes, control characters, a query, 20,000 pieces, and broken rules of building. Also one that arrived while the question about deleting was open.
- **Saving** with two tabs on one room, a frozen tab, a tab brought back by Back, storage that's full or refused, and 101 friends' rooms.
- **The editor** at five sizes, with double clicks, keys behind dialogs and during drags, and names that are blank, too long or half typed.
- **Play,** with carrying at four speeds, Undo after a win and after Start over, and a room that was bred for long reactions. A hint there took a quarter of a second.

### Bugs, worst first

Each begins with this room: a rug on B3, a scrap on E3, the guest on H3 and a goal of 2, won by −12 on B3, and open in the editor.

**1. Pressing Undo twice in the same place can flip the room.**

- Input: at 390 by 844, add a cat on A1, which makes a draft. Tap the right-hand part of Undo, at (118, 795), and then tap there again.
- Right answer: two edits are taken back. Someone who's stepping back through their edits watches the floor, and doesn't expect a different button to come under their finger.
- What happened: the first tap brought back the par and Copy link, and Undo shrank from x = 10–134 to 10–94. The second landed on Flip, now at 100–172, and saved the room mirrored. A third flipped it again. About a quarter of Undo's width does this, and it's the same at 844 by 390, 820 by 1180, and 1280 by 800 with a mouse.

**2. A press that's held through F acts on the piece that flips onto its square.**

- Input: with Move, press the mouse on the rug on B3, type F, and let go without leaving B3. Then do the same with Remove.
- Right answer: the room flips and nothing else happens, as when the press has left its square. The ticket's case 6 says "The room flips, and nothing is held", and the guest was never chosen.
- What happened: with Move, the guest was picked up: "Where should the guest on B3 go?" With Remove, the guest was removed, and the room was saved as a draft.

**3. A second finger spoils a drag, and the next tap moves the piece.**

- Input: at 390 by 844, drag the scrap from E3 to E5. Touch the empty I6 with another finger and lift that, and then lift the first.
- Right answer: the scrap lands on E5, as it does with one finger, or else is put back. Either way the drag is over.
- What happened: it stayed on E3, still held: "Where should the paper scrap on E3 go?" In a like run, the next tap, on A1, moved it there.

### For the owner to decide

README.md names each of these, and I tried each.

- **A flip can cost a room its par,** though the ticket says that the win flips with the floor. Copy room 16, win it by −10 on I6, −11 on I3 and −12 on I6, and press Flip: it's a draft, and the page says so. A second flip gives back the floor, with no word about the par, and after a reload there's no Undo to bring it back. In my model a flip spoiled 165 of 5,000 random wins. This is README.md's open question.
- **A saved room that fails its check vanishes without a word.** In the simulated browser I stored one whose win doesn't reach its goal, and My rooms showed only its text for an empty list. It takes tampering today, but a change to the rules of play could do it to real rooms. It could be listed as a draft instead.
- **One Undo too many loses a win for good.** Build and win the room above, and press Undo. The last piece goes, and putting it back leaves a draft. You've accepted this already, but Undo is now next to Flip.

## 2027-01-08, a second look, at d46160a

Four more bugs, in drawing, sound, rubbing and names. None loses saved work. The code hasn't changed since the review above, so its findings stand.

### What I tried

This was on the released page in Chromium, with a mouse, keys and emulated touch. I had no real phone or other browser, and I measured the sound without hearing it.

- **Screens:** thirty sizes and pixel densities, checking the shape of every canvas in play, in Rooms and in the editor. Also high contrast.
- **Sound,** under Chromium's rule that a page is silent until it has been clicked or tapped.
- **An upgrade.** Results, a finished room, a draft, a friend's room, a link and Mute from the build before Flip (76c5923) were all kept, through a restart of the browser.
- **Leaving in a hurry.** An edit outlasted a reload 50 ms later. Sooner than that, the browser asks first.
- **Double taps** on Delete and Back to building. At some sizes the question's Delete, or the editor's Undo, comes under the finger, but a second tap within half a second is ignored.
- **Keys in play:** held down, with Caps Lock or a modifier, and behind dialogs. Also Back and Forward after a link, odd text after the #, and names that are invisible, right to left or very wide.
- **About 1,900 random actions** in two tabs at once, with links and resizes among them. There was no crash or error.

### Bugs, worst first

**1. At some screen sizes, a room's picture loses its lower half.**

- Input: open Rooms at 744 by 1133 with a pixel ratio of 2, which is an iPad mini held upright. Or load the page in a desktop window of 335 by 700 or 900 by 303, with a ratio of 1. In each, the picture is just 300 of the screen's pixels wide.
- Right answer: all six rows are drawn, as they are at 768 by 1024 and 900 by 304.
- What happened: the wall and about three rows were stretched over the whole picture. In Rooms all sixteen were like that, and most showed no guest. At 335 by 700 it's the room being played, so the squares aren't where they're drawn: with −10, a click on the B3 that's shown got "No sneaking closer! The balloon has to go on a purple rug."

**2. On a touch screen, the first rub is silent, and then all of its squeaks sound at once.**

- Input: at 390 by 844, load the page with Chromium's `--autoplay-policy=document-user-activation-required`. Before touching anything else, do as it says: drag back and forth on the wool to −12, and drop the balloon on B3.
- Right answer: each squeak is heard as it's rubbed, or else not at all. With a mouse, or after one tap elsewhere, the sound never peaks above 0.15 of full scale.
- What happened: there was no sound during the drag. At the drop, eleven squeaks played together and peaked at 1.11, which is about eight times as high, and past full scale.

**3. A second finger on the cloths ends the first one's drag.** This is like bug 3 above, but in play.

- Input: in room 1 at 390 by 844, rub on the wool to −6. Keep that finger down, and touch a corner of the plastic with another. Lift the second, rub back and forth three more times with the first, and drop the balloon on B3.
- Right answer: the first finger goes on rubbing, and its drop is a placement. Without the second finger, the same drag wins.
- What happened: the charge went to −5 and stayed there, and the drop did nothing, with no word of why. Placements stayed at 0.

**4. A space after the guest's name shows in the page's sentences.**

- Input: name the guest "Sam ", with the space that a phone's keyboard adds after a suggested word, and press Try it.
- Right answer: "Make Sam's hair stand up!" The space can't be seen in the field.
- What happened: "Make Sam 's hair stand up!" and "Sam 's charge".

### For the owner to decide

- **Z and F do nothing while the Goal list has the focus,** as it does just after a goal is chosen. Change a finished room's goal, and the page says "It's a draft again, unless you undo that", but Z is ignored. The Undo button works.
- **In high contrast, the editor doesn't mark the chosen tool.** With forced colors all sixteen look alike, and only the message tells which it is.
