# Reviews

## 2027-01-08, at 5963f03

Three small bugs, all in the editor's controls. None loses work that one Undo can't bring back. I found none in the rules of play, links or saving.

### What I tried

This was on the built page in Chromium, with a mouse, keys and emulated touch, unless it says otherwise. I had no real phone or other browser.

- **The rules,** against a separate model written from README.md. 52 random rooms were each opened from a link, copied, won, flipped and played by their hints. Every position, ledger, hint and link agreed. The model's own search also gives each of the sixteen rooms the par that it has.
- **Links** with emoji, quotes, control characters, a query, 20,000 pieces, and broken rules of building. Also one that arrived while the question about deleting was open.
- **Saving** with two tabs on one room, a frozen tab, a tab brought back by Back, storage that's full or refused, and 101 friends' rooms.
- **The editor** at five sizes, with double clicks, keys behind dialogs and during drags, and names that are blank, too long or half typed.
- **Play,** with carrying at four speeds, Undo after a win and after Start over, and a room that was bred for long reactions. A hint there took a quarter of a second.

### Bugs, worst first

Each begins with this room: a rug on B3, a scrap on E3, the guest on H3 and a goal of 2, won by −12 on B3, and open in the editor.

**1. Pressing Undo twice in the same place can flip the room.**

- Input: at 390 by 844, add a cat on A1, which makes a draft. Tap the right-hand part of Undo, at (118, 795), and then tap there again.
- Right answer: two edits are taken back. Someone who's stepping back through their edits watches the floor, and doesn't expect a different button to come under their finger.
- What happened: the first tap brought back the par and Copy link, and Undo shrank from x = 10–134 to 10–94. The second landed on Flip, now at 100–172, and saved the room mirrored. A third flipped it again. About a quarter of Undo's width does this, and it's the same at 844 by 390, 820 by 1180, and 1280 by 800 with a mouse.

**2. A press that's held through F acts on the piece that flips onto its square.**

- Input: with Move, press the mouse on the rug on B3, type F, and let go without leaving B3. Then do the same with Remove.
- Right answer: the room flips and nothing else happens, as when the press has left its square. The ticket's case 6 says "The room flips, and nothing is held", and the guest was never chosen.
- What happened: with Move, the guest was picked up: "Where should the guest on B3 go?" With Remove, the guest was removed, and the room was saved as a draft.

**3. A second finger spoils a drag, and the next tap moves the piece.**

- Input: at 390 by 844, drag the scrap from E3 to E5. Touch the empty I6 with another finger and lift that, and then lift the first.
- Right answer: the scrap lands on E5, as it does with one finger, or else is put back. Either way the drag is over.
- What happened: it stayed on E3, still held: "Where should the paper scrap on E3 go?" In a like run, the next tap, on A1, moved it there.

### For the owner to decide

README.md names each of these, and I tried each.

- **A flip can cost a room its par,** though the ticket says that the win flips with the floor. Copy room 16, win it by −10 on I6, −11 on I3 and −12 on I6, and press Flip: it's a draft, and the page says so. A second flip gives back the floor, with no word about the par, and after a reload there's no Undo to bring it back. In my model a flip spoiled 165 of 5,000 random wins. This is README.md's open question.
- **A saved room that fails its check vanishes without a word.** In the simulated browser I stored one whose win doesn't reach its goal, and My rooms showed only its text for an empty list. It takes tampering today, but a change to the rules of play could do it to real rooms. It could be listed as a draft instead.
- **One Undo too many loses a win for good.** Build and win the room above, and press Undo. The last piece goes, and putting it back leaves a draft. You've accepted this already, but Undo is now next to Flip.
