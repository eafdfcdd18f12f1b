# Reviews

The five bugs in the two reviews of January 8, 2027 have since been fixed.

## January 8, 2027, at 0685997

I tried the built site in Chromium, by mouse, keyboard and emulated touch, in windows from 320 to 1400 pixels wide. No real phone was tried.

- In 160 random searches with locks and limits, over all four workplaces, I accepted and undid all 626 listed bargains, and picked a home in each. Counts, locks, limits, the first bargain's size, the picked home's bargain and Undo all agreed with a separate model.
- I found nothing wrong with odd typed amounts, double clicks and taps, panning the map, a change of time zone, a page left open for 400 days, a save that was cut short, or declining "Start as".
- With 20 homes wanted and every wish at its strictest, a key press took about 0.15 s, and a drag kept up.

### Bugs, worst first

Each starts from a first visit on March 1, 2027. The first two use a touch screen of 390 by 800, and can also be seen with `finger_down` and `finger_move` in a page test.

**1. Scrolling a phone's drawer changes a wish or a limit, and can erase an accepted bargain.**

- Input: accept "Commute 19 minutes longer", so that 6 homes match. Open "Change or lock wishes". To reach the moving date, which is below the window, swipe straight up, starting on the commute's slider a tenth of the way along it.
- Right: the drawer scrolls, and the search stays as it was, since the finger never moved sideways. README.md says that a limit changes only when you set, remove or stretch it, and that a bargain can be undone.
- Seen: the drawer scrolls, and the commute goes from 44 to 12 minutes, which is saved. Nothing matches, and the "Agreed" line and its Undo are gone, even after a reload. With a rent limit of $1,600, the same swipe from four fifths along that limit's slider scrolls it out of sight and loosens it to $3,080.

**2. By touch, an amount that was typed earlier replaces a later drag of its slider.**

- Input: open the drawer and type 1800 for the rent, without Enter. Drag the rent's slider to $2,770. The button says "See 12 homes". Tap it.
- Right: $2,770 and 12 homes. The drag is the later change, and README.md says that it's saved when you let go. The same typing and drag by mouse give that.
- Seen: the field goes on saying 1800 beside the moved slider. The tap puts the rent back to $1,800, and the page says "1 home matches."
- It can loosen too. Type 2500, drag to $1,700 and tap Lock, and the rent is locked at $2,500. Type a rent limit of 2500, drag it to $1,700 and close the drawer, and the limit is $2,500.

**3. The map's zoom buttons cover some homes.** This one is small.

- Input: in a window of 1400 by 900, click the place of home 376, which is (444, 564) on the 600 by 600 map, in South Shore.
- Right: its card appears. README.md says "Pick any dot on the map".
- Seen: the dot is under "Zoom in", so the map zooms and nothing is picked. Homes 150, 155, 184 and 434 are covered too. At 1200 by 700 it's 14 homes, and at 320 by 568 it's 19. Finding 434 Hazel Lane by address works, but its dot is hidden.

### For the owner to decide

I saw each of these. README.md names all but the first.

- A typed amount outside its slider's range moves to the nearer end, and no line says why. Type a rent of 550 and press Lock, and it's locked at $600, which is looser than was asked.
- Undo moves a locked wish. Accept "Pay $600 more", lock the rent at $2,100 and press Undo, and it's locked at $1,500.
- The workplace can be changed while the commute is locked, so the same minutes then allow other homes.
- Of two changes made in two tabs at the same instant, one was lost in 20 tries of 20. The tabs then agreed. It took a script to do it.
- Unlock still unlocks if another tab has just added limits that change its "brings 640 homes within reach".
- In a save whose rent was edited by hand to $2,500, Undo beside "Agreed: Pay $190 more" took back $1,000.

## January 8, 2027, a second review, at 77a93ef

The code is the same as above, so those three bugs are still open. I looked where that review hadn't, on the built site in Chromium, by mouse, keyboard and emulated touch. No real phone or tablet was tried.

- I tried double taps and clicks on controls that move or open something, in scrolled panels and on tablets too, and clicks on each side of the map's pins. Those found the two bugs below.
- I found nothing wrong with going Back to the page after another tab had changed the search, with or without the browser's cache of pages. Nor did I with typing while another tab changes that wish, storage that's blocked or cleared, Enter held on "Start as", six other browser languages, finding homes by district, a phone on its side, dark mode, or a new day while the drawer, a preview and a picked home are open.
- In 1,713 random searches, half of them very strict, the page never crashed. The slowest took 0.34 s.

### Bugs, worst first

Each starts from a first visit on March 1, 2027.

**1. A double tap on a button also sets the slider that comes under the finger, and can rewrite or erase an accepted bargain.** Unlike the first bug above, it takes no swipe over a slider. The taps here are 0.15 s apart.

- Input: on a touch screen of 390 by 800, open "Change or lock wishes", scroll to the end and add a limit on the moving date. Scroll to the end again, and double-tap the middle of that limit's ✕.
- Right: the limit goes, and the date stays Mar 31, as it does after one tap. README.md says that changing a limit "changes no wish, lock or accepted bargain". The page's tests ask the same of Accept and Unlock: a double click doesn't press what moves under the pointer.
- Seen: the limit goes, and the moving date becomes May 27. That's saved, and there's no Undo. Taps that are 0.08 s or 0.3 s apart do the same.
- With "Commute 19 minutes longer" accepted, the same on the commute's limit makes the commute 78 minutes, and the line reads "Agreed: Commute 53 minutes longer".
- On a tablet of 768 by 1024, opening the drawer is enough. Accept "Pay $600 more", and double-tap the middle of "Change or lock wishes". The rent goes from $2,100 to $2,670, and the line reads "Agreed: Pay $1,170 more". A fifth of the way along that button, the rent becomes $1,440, and the bargain and its Undo are gone, even after a reload.
- It's rarer by mouse. At 1400 by 900, with the wishes scrolled to their end, a double click 4 pixels below the top of the date's ✕ button makes the date May 22. On a phone, a double tap on the top edge of the rent's "Add limit" makes the rent $850.

**2. A click on a match's pin can pick another home, which doesn't match.** This one is small.

- Input: in a window of 1400 by 900, accept "Commute 19 minutes longer". Click 4 pixels left of the middle of the green pin for 456 Mercer Row, which is (96, 468) on the 600 by 600 map. The pin is 11 pixels wide, so the click is on it.
- Right: 456 Mercer Row, and "This home matches." The page says "Pick any dot to see that listing."
- Seen: 186 Canal Road, a studio, with the bargain "Give up 2 bedrooms and take 470 sq ft less". Of 24 such clicks, on four sides of each of the six pins, 11 picked a home that doesn't match. A click on a pin's very middle is right.

### For the owner to decide

I saw both of these, and README.md names neither.

- An address that isn't found gets no message. Find 369 Maple St, and then type "440 Garnet Street" for "440 Garnet St" and press Enter. Nothing is listed or said, and the card and its bargain are still those of 369 Maple St.
- With the system's high-contrast colors, a limit's mark and three of the map's four legend keys disappear. Solid tiles look like the others, though the page still says "A solid tile gets you to 5 or more."
