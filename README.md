# Nearly Home

Nearly Home is an apartment search for renters who ask for more than their city has. When too few homes match, it offers *bargains*, which are the smallest concessions that bring homes back, such as "Pay $40 more and move a week later". It searches 640 made-up listings in a made-up city, and runs in the browser with no server.

## Start it

The page is written in Stet, whose pages are experimental, and has only been tried in Chromium. You need Stet and Node 22.15 or later, and the tests also need Chromium.

    stet run --watch    # serves it at http://127.0.0.1:8080
    stet test           # runs the tests
    stet prove          # proves the claims
    stet release        # writes the site to site/dist

## Use it

You have six *wishes*: rent, bedrooms, floor area, commute, pets and moving date. You can *lock* one that you can't give up, or give it a *limit*, which is the loosest amount that you'd ever accept. You can also pick any dot on the map, or find it by address or district, and bargain for that one home.

Here is a search that you can follow on any day. In a narrow window, the wishes are behind "Change or lock wishes".

1. Beside "Start as", press **A couple with a cat**, and then **Start over** if you're asked.
2. Drag the moving date all the way to the right, so that every home is free in time. The page says "Nothing matches. Yet." and lists six bargains.
3. Find "Pay $400 more", which promises 5 homes, and press its **Preview**. Those homes appear under it and on the map, and your wishes haven't changed.
4. Press its **Accept**. The rent goes from $1,500 to $1,900, and the page says "5 homes match." and "Agreed: Pay $400 more".
5. Press **Undo**. The rent is $1,500 again, and nothing matches.

## What's proved, and what's only tested

The page's three main promises are **proved** for any listings, wishes, locks, limits and number of homes wanted.

- **A locked wish is never loosened,** unless you start a new search.
- **Accepting a bargain yields exactly the number of homes that it promised.** They're the homes that it names for its preview, and none that matched before is lost.
- **No bargain is offered if another listed one brings back the same homes while asking less on some wish and no more on any.** In fact, no way to bring back those homes asks less on any wish, listed or not.

So is each rule below that's marked **Proved**. Every other rule is **only tested**, and so is all of this:

- The proofs don't cover the way from your hand to a rule, or from a rule to the screen. They say which controls may make a change, but not that a control acts only when you mean it to, or passes on the right wish, amount or bargain. Nor do they say what's drawn, even during a drag. Tests compare the page with a plain model after each step of some long sessions, and have examples of its listings, previews, sentences, cards, orders, histograms, map and phone layout.
- A promised count is proved for one workplace on one day. It's only tested that the page notices when either has changed.
- It's only tested that the search always finishes without crashing, and nothing checks its speed.

The proofs about controls rest on Stet's experimental model of pages, and on `change` in save.stet, which shows them the search before and after each change. The tests' fingers are Chromium's emulated ones, and no real phone has been tried.

## The rules in detail

### Wishes and locks

- **Proved:** A wish that you set by hand takes the amount that it's given, unless its lock or limit stops it. No other wish changes.
- **Proved:** Neither a bargain nor your hand changes a locked wish. Locking or unlocking one changes no other lock, no wish and no accepted bargain.
- Pet policies are a ladder: none, cats, small dogs, large dogs. Each allows those before it.
- A typed amount counts once you press Enter, leave its field or close the drawer. Tapping or dragging any slider leaves the field, so the typed amount counts first. Scrolling doesn't. The rent may have one leading dollar sign.
- One drag of a wish's slider is one change. The page follows the drag, but saves it only when you let go, as if the wish had jumped straight there. Each press of a key is a change of its own.

### Limits

- Each wish may have a limit, and there are none at first. A limit has its wish's range, and can be typed if its wish can. A new one starts at its wish, or at today if the moving date has passed.
- **Proved:** No wish is ever looser than its limit, and no bargain would make it so. A wish that's moved past its limit stops there, and a limit that's moved past its wish stops there.
- After either stop, a line under the limit says why, until your next change.
- A bargain may reach a limit, and a limit can bring up bargains that weren't listed before.
- **Proved:** Within a search, a limit changes only when that very limit is set or removed, and never while its wish is locked. Changing it changes no wish, lock or accepted bargain.
- A limit shows beside its wish, as a mark on its slider, and in a phone's summary. A home's card says which of its facts are past a limit. With no limits, all six wishes fit in a window of 1400 by 900.

### Bargains

- **Proved:** There's always a listed bargain, unless you have as many homes as you'd like or your locks and limits allow no more. Each adds at least one home. There are seven at most, all different, with the smallest first.
- **Proved:** Of all the ways to loosen the unlocked wishes within their limits, the first bargain is the smallest that adds a home. The list also has the smallest that reaches the number you'd like, or gets as near as it can. For this, a bedroom counts as $300 a month, a step of the pet policy as $250, a minute as $10, a day as $5 and a square foot as $1, and each wish that's touched adds $30.
- The number you'd like starts at 5. The list has about three of the smallest steps, and up to three ways toward that number. Whichever wishes you'd rather spare, the smallest way to do that is there, unless three that are no larger are. A plain model checks this by trying every amount, on the 640 homes with up to 20 wanted, and on small markets with many ties.
- Pointing at any bargain, or focusing one of its buttons, previews it on the map and the sliders. Its title never breaks between "sq" and "ft".

### Undo

- Bargains are undone from the latest back, and each "Agreed" line says what its bargain concedes now.
- **Proved:** Straight after you accept a bargain, Undo puts the search back as it was. Later, it takes back just what the latest bargain still concedes. It never loosens any wish.
- **Proved:** When you change a wish by hand, the accepted bargains keep their order and their other concessions.
  - If you make it looser, the latest bargain that concedes it grows to cover the new amount.
  - If you make it stricter, the concessions on it shrink from the latest back, until they end at the new amount. A bargain is dropped only if it has nothing left to concede, and then doesn't return.
  - Undoing them all brings back its amount from before them, so long as you've kept it looser than that. If you haven't, or no bargain loosened it, it stays as you set it.

### Advice

- A home is *within reach* if no lock or limit rules it out. When fewer are within reach than you'd like, the page says what each lock and limit costs. Its title names your locks, your limits or both, by which you have.
- Each locked wish has an Unlock row, whose count respects every limit, including its own. Each other wish with a limit has a row with the smallest *stretch*, or loosening, of that limit alone that brings another home within reach, if there is one.
- **Proved:** The counts are exact, both of the homes that are left and of those that an unlocking or a stretch brings. No smaller stretch brings any, and if none is found, none would help.

### The map and a picked home

- A click or tap on a pin picks that pin's home, at any zoom, whether it's a match or in a preview. A pin includes its outline, and where pins overlap, the nearest middle wins. Off the pins, the nearest dot is picked, if there's one close by. The zoom buttons are below the map, so they never cover a home.
- The keyboard can find any home, which scrolls its card and bargain into view. A pick on the map doesn't scroll. The card's picture is small, to leave room for the bargain.
- **Proved:** A picked home has a bargain unless it matches already, falls short of a locked wish or is past a limit. If locks or limits are in its way, all of those are found, and no others.
- **Proved:** That bargain moves each wish that the home falls short of to the home's own amount, and no other wish. Once you accept it, the home matches, and you gain just the number of homes promised.
- The bargain is under the card, however many homes match already, and follows the search. "Bargain for this home" accepts it as Accept would, and the home stays picked. A home with no bargain has no button, and a line either says "This home matches." or names each lock and limit in its way.

### Controls and "Start as"

- "Start as" replaces the whole search with an example, which has its own wishes and locks and no limits. It asks first if you've changed anything, even a limit, or began on an earlier day.
- **Proved:** It waits for a yes, unless the page finds that you've changed nothing. That it finds this correctly is only tested.
- **Proved:** No other control can break the rules about locks and limits, and each part of the search is changed only by its own controls:
  - The locks are changed by Lock and Unlock.
  - The limits are changed by their sliders, fields and buttons, and by Stretch.
  - The workplace is changed by its menu.
  - The wishes and accepted bargains are changed by the wishes' sliders and fields, Accept, "Bargain for this home" and Undo.

### Fingers and double presses

- Scrolling changes nothing, wherever the swipe starts. A finger on a slider sets nothing until it lifts, which is a tap, or has moved some 8 to 15 pixels. If it has by then gone further sideways than up or down, it's a drag, and otherwise it's a scroll. Either way it stays one until it lifts.
- A touch that stops a gliding page is part of that scroll. This was only tried by hand.
- The second half of a double tap or click on a button can only press that same button. A tap is a second half if it lands within half a second and 30 pixels of a press on a button. So is a click, if the system also counts it as a double click. A swipe or a finger's drag from there works as usual.

### Dates

- "Today" is the device's day, and an open page follows it within a minute. If the day has just changed, Accept only brings the page up to date, and so does Stretch if its row would no longer read the same.
- A saved moving date stays on its day. While that's before today, a line under the headline says so at every width, and a phone's summary marks it "has passed".
- A date in an earlier year than today's shows its year, as in "Mar 31, 2027". No other date does.
- Each home comes free every 91 days, so the listings never run out.

### Saving

- Your search is kept in the browser, with its locks, limits and accepted bargains. One that was saved before there were limits opens with none.
- A save is checked each time that it's read, and is turned down if Undo would loosen a wish, or a wish is past its limit.
- If a save can't be read or is turned down, the page shows the first example, and a line says why. The line stays, and the save is left as it is, until you change something or pick a "Start as". A press that changes nothing doesn't count. A tab that was open before the damage keeps the search that it has, with no such line.

### Other tabs

Tabs share one saved search. If another tab has just made a button out of date, pressing it only brings the page up to date.

| The button | Is out of date if |
|-|-|
| Accept, or "Bargain for this home" | A wish or the workplace has changed, or a new lock or limit is in the bargain's way. |
| Undo | Its bargain has changed, or is no longer the latest. |
| Lock | Its wish has changed. |
| Stretch | Its row would no longer read the same. |
| Adding or removing a limit | That limit has changed. |

## Known gaps, and cases for the owner

Reviews raised these eight cases. Each is how the page works today, and is for the owner to decide.

1. A typed amount outside its slider's range moves to the nearer end before the rules see it. No line says why, unless a limit or a wish stops it there. So a typed rent of $550 becomes $600, which is looser than was asked.
2. Undo can tighten a wish that you locked after its bargain. Accept "Pay $600 more", lock the rent at $2,100 and press Undo, and it's locked at $1,500.
3. Locking the commute doesn't lock the workplace, since people change jobs. The same minutes then allow other homes.
4. Browsers have no lock on their storage, so if two tabs save within a few milliseconds, one change may be lost.
5. Unlock doesn't count again, so it still unlocks if another tab has just changed what that brings.
6. A save that was edited by hand is accepted if it passes the check, and could describe its accepted bargains wrongly. Undo still loosens nothing there, but may take back more or less than its line says.
7. An address that isn't found gets no message, and the home that was picked before stays picked.
8. The system's high-contrast colors hide a limit's mark, three of the four keys in the map's legend, and which tiles are solid.

## The code

The code is in site/src, with each file's tests and styles beside it.

| Files | What they hold |
|-|-|
| terms, limits, home, bargain, search, offers, advice, prospect | The rules and their claims |
| gentlest | The search for the smallest concessions, and its claims |
| proofs/ | The lemmas for advice, bargain, gentlest, offers and search |
| renter | All that's saved, and the examples to start from |
| city, listings, scale, wording, dollars | The made-up data, the sliders' ranges, the words and a typed rent |
| today, save, drag, stopped, preview | What the page remembers: the day, the saved search, the amounts being dragged, the latest stop, and what's previewed or picked |
| state | What follows from the search, such as its matches and bargains |
| changes | Each way to change the search |
| slider | The way from a key, a mouse or a finger on a slider to a change |
| double_press | The guard against the second half of a double tap or click |
| app | The whole page, and the claims about what its controls may do |
| amount_field, bargain_parts, deciding_button, facade, home_card, wish_icon | The parts that several views share |
| The other .stet files | One part of the page each |
| page_model.tests, other_tabs.tests, lost_save.tests | Tests of the whole page: against a plain model, in several tabs and with a damaged save |
| opening.tests, reading.tests, using.tests, touching.tests, samples.tests | The tests' shared helpers and data |

Of Stet's own parts, the page uses the look, icons, dialog, combobox, extra/zoomable (with its buttons restyled) and extra/data_table's pagination. It leaves these:

- extra/data_table's table, since homes are picture cards, which a preview and the map share.
- toasts, since Undo should stay for as long as its bargain does.
- tooltips, since a dot on the map opens a whole card, and a finger can't hover.
- tabs, since the bargains, the matches and the map are meant to be seen together.
- extra/gestures for a finger on a slider, since it needs the browser's scrolling turned off.
- shortcuts, since there are few commands.
- range_slider for a wish and its limit, since a limit is optional and shows as a mark, and that part doesn't report when one thumb stops the other.
