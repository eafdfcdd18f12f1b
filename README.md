# Nearly Home

An apartment search that answers an empty result with the smallest concessions that bring homes back. It searches 640 made-up listings in a made-up city, and runs in the browser with no server.

Set your rent, bedrooms, floor area, commute, pets and moving date. Lock the wishes that you can't give up, and limit how far the others may bend. While fewer homes match than you'd like to choose from, the page lists bargains, such as "Pay $40 more and move a week later". Point at one to see it on the map and the sliders, preview its homes, and accept it or undo it. Pick any dot on the map, or find it by address or district, to see that listing and bargain for it. Your search is kept in the browser.

It's written in Stet, whose pages are experimental, and has only been tried in Chromium. It needs Node 22.15 or later, and its page tests need Chromium.

    stet run --watch    # serves it at http://127.0.0.1:8080
    stet test           # runs the tests
    stet prove          # proves the claims
    stet release        # writes the site to site/dist

## The rules that it keeps

These are **proved**, for any listings, wishes, locks, limits and number of homes wanted. A *limit* is the loosest amount that you'd accept for a wish, and to *stretch* it is to loosen it. A home is *within reach* if no lock or limit rules it out.

Locks and limits:

- **A locked wish is never loosened.** No bargain changes it, and it can't be changed by hand. Undo may tighten it, but never loosens any wish.
- **No wish is ever looser than its limit,** and no bargain would make it so. A wish that's moved past its limit stops there, and a limit that's moved past its wish stops there.
- **A limit changes only when that very limit is set or removed,** and never while its wish is locked. Changing a limit changes no wish, lock or accepted bargain.
- No control on the page can break those rules, apart from "Start as", which replaces the whole search. Each part of the search is otherwise changed only by its own controls:
  - the locks, by Lock and Unlock
  - the limits, by their sliders, fields and buttons, and by Stretch
  - the workplace, by its menu
  - the wishes and accepted bargains, by the wishes' sliders and fields, Accept, "Bargain for this home" and Undo
- Locking or unlocking a wish changes no other lock, no wish and no accepted bargain.
- **When your locks and limits leave too few homes, the advice's counts are exact:** how many they leave, and how many more an unlocking or a stretch brings within reach. No smaller stretch of that limit brings any, and if none is found, none would help.

Bargains:

- **Accepting a bargain yields exactly the number of homes that it promised.** They're the homes that it names for its preview, and none that matched before is lost.
- **No bargain is offered if another listed one brings back the same homes while asking less on some wish and no more on any.** In fact, no way to bring back those homes asks less on any wish, listed or not.
- **The smallest concessions are listed.** Of all the ways to loosen the unlocked wishes within their limits, the first bargain is the smallest that adds a home. The list also has the smallest that reaches the number you'd like, or gets as near as your locks and limits allow. "Smallest" goes by the rates under "Where the brief was silent".
- There's always a listed bargain, unless you have enough homes or your locks and limits allow no more. Each adds at least one home. There are seven at most, all different, with the smallest first.
- **Once you've accepted a picked home's bargain, that home matches, and no wish has moved further than that home needs.** You gain just the number of homes promised.
- A picked home has a bargain unless it matches already, falls short of a locked wish or is past a limit. If locks or limits are in its way, all of those are found, and no others.

Undo, and changes by hand:

- **Undo, straight after you accept a bargain, puts the search back as it was.** Later, it takes back just what the latest bargain still concedes.
- A wish that you set by hand takes the amount that it's given, unless its lock or limit stops it. No other wish changes.
- **A change by hand keeps the way back.** If bargains have loosened a wish, undoing them all brings back its amount from before them, so long as you've kept it looser than that. If you haven't, or no bargain loosened it, it stays as you set it.
- A change by hand makes the accepted bargains grow or shrink, as "Where the brief was silent" describes. They keep their order and their other concessions, and one is dropped only if it has none left.

This is **where the proofs stop**.

- **They don't cover the way from your hand to a rule, or from a rule to the screen.** They say which controls may make a change, but not that a control acts only when you mean it to, or passes on the right wish, amount or bargain. Nor do they say what's drawn, even during a drag.
- An amount is brought within its slider's range before the rules see it, so a typed rent of $550 becomes $600. That's only tested.
- A promised count is proved for one workplace on one day. It's only tested that Accept notices if either has changed, and that Stretch, Undo and Lock act on what was shown. Unlock doesn't count again, so it still unlocks if another tab has just changed what that brings.
- "Start as" is proved to wait for a yes, unless the page finds that you've changed nothing. That it finds this correctly is only tested.
- A saved search is **checked each time that it's read**, and turned down if Undo would loosen a wish, or a wish is past its limit. One that was edited by hand is otherwise accepted, and could describe its accepted bargains wrongly. Undo still loosens nothing there, but may take back more or less than its line says.
- Browsers have no lock on their storage, so if two tabs save within a few milliseconds, one change may be lost.
- That the search always finishes, without crashing, is only tested, and nothing checks its speed.
- The rules about controls are claimed in app.stet. They rest on Stet's experimental model of pages, and on `change` in state.stet, which shows them the search before and after each change.

These are **only tested**.

- Which other bargains are listed: whichever wishes you'd rather spare, the smallest way to do that is there, unless three that are no larger are. The list is compared with a plain model that tries every amount, on the 640 homes with up to 20 wanted, and on small markets with many ties.
- The page passes the right values to the proved rules, and shows their answers. Its wishes, locks, limits, count, bargains, accepted bargains, advice and a picked home's bargain are compared with a plain model after each step of some long sessions. The previews, sentences, cards, orders, histograms and map have examples.
- That the bargain under a card is for the home that you picked, that the home stays picked, and the words of the line that says why it has none.
- That one drag is one change, that the page says why a wish or a limit stopped, and where limits are shown.
- Everything under "Fingers, clicks and the map", and that a typed amount counts before a later tap or drag. The fingers are Chromium's emulated ones, and no real phone has been tried. A touch that stops a gliding page was only tried by hand.
- That the page says when the moving date has passed, and only then. So are the years on dates, the line about a save that couldn't be read, and the reading of a typed rent.
- The listings, saving, two tabs at once, a tab that hasn't yet heard of another's change, a tab that's open overnight, the keyboard's ways to use the map, and the layout on a phone.

## Where the brief was silent

- "Few" means fewer than the number of homes that you'd like, which starts at 5. The list has about three of the smallest steps, and up to three ways to reach that number, or to get as near as your locks and limits allow. If they allow too few, the page says what each one costs.
- "Smallest" needs a rate of exchange. A bedroom counts as $300 a month, a step of the pet policy as $250, a minute as $10, a day as $5 and a square foot as $1, and each wish that's touched adds $30.
- Pet policies are a ladder: none, cats, small dogs, large dogs. Each allows those before it.
- A locked wish can't be moved by hand either. Undo can still tighten one that you locked after a bargain. Locking the commute doesn't lock the workplace, since people change jobs.
- Bargains are undone from the latest back. Each "Agreed" line says what its bargain concedes now, and Undo takes back exactly that.
- A wish that accepted bargains concede can be changed by hand. They keep their order and their other concessions.
  - Made looser, the latest bargain that concedes it grows to cover the new amount.
  - Made stricter, the concessions on it shrink from the latest back, until they end at the new amount. A bargain with nothing left to concede is dropped, and doesn't return.
  - Made as strict as it was before them all, or stricter, it leaves the bargains, and Undo keeps the new amount.
- One drag of a wish's slider is one change. The page follows the drag, and the accepted bargains end as if the wish had jumped straight to where you let go. That's when it's saved, and when other tabs see it. Each press of a key is a change of its own.
- A wish that no accepted bargain concedes is simply set, and Undo leaves it alone.
- "Start as" begins a new search with its own wishes and locks and no limits, and asks first if you've changed anything, or began on an earlier day.
- A typed amount counts once you press Enter, leave its field or close the drawer. Tapping or dragging any slider leaves the field, so the typed amount counts first. Scrolling doesn't. The rent may have one leading dollar sign.
- Tabs share one search. If another tab has just changed a wish or the workplace, or locked a wish that a bargain loosens, Accept does nothing but bring the page up to date. So does Undo if its bargain has changed or is no longer the latest, and Lock if its wish has changed.
- A saved moving date stays on its day, even once that has passed. While it's before today, a line under the headline says so at every width, and a phone's summary marks it "has passed". Each home comes free every 91 days, so the listings never run out.
- A date in an earlier year than today's shows its year, as in "Mar 31, 2027". No other date does.
- If there's a save that can't be read or is turned down, the page shows the first example, and a line says why. The line stays, and the save is left as it is, until you change something or pick a "Start as". A press that changes nothing doesn't count. A tab that was open before the damage keeps the search that it has, with no such line. A readable save that was edited by hand is accepted.
- "Today" is the device's day, and an open page follows it within a minute. A bargain's count is for the day that it's accepted on, so if the day has just changed, Accept only brings the page up to date.

## Limits

- Each wish may have a limit, the loosest amount that you'd ever accept. There are none at first. A limit has its wish's range, and can be typed if its wish can. A new one starts at its wish, or at today if the moving date has passed.
- No wish is ever looser than its limit. A limit that's set stricter than its wish stops at the wish. A wish that's moved past its limit stops at the limit, and accepted bargains grow only that far. Either way, a line under the limit says why, until your next change.
- A limit changes only when you set, remove or stretch it, or agree to "Start as", which counts it as a change and clears them all. Changing one changes no wish, lock or accepted bargain. While a wish is locked, its limit can't be added, changed or removed.
- A bargain may reach a limit, but never pass it. Every rule about bargains holds within the limits, so a limit can bring up bargains that weren't listed before.
- When too few homes are left, the advice's title names your locks, your limits or both, by which you have. Each unlocked wish with a limit has a row, with the smallest stretch of that limit alone that brings another home within reach, if there is one. An Unlock row's count respects every limit, including that wish's own.
- A limit shows beside its wish, as a mark on its slider, and in a phone's summary. A home's card says which of its facts are past a limit. With no limits, all six wishes fit in a window of 1400 by 900.
- Limits are saved, and shared between tabs. A search that was saved before there were limits opens with none. A save with a wish past its limit is turned down.
- If another tab has just set a limit that a bargain passes, Accept only brings the page up to date. So does Stretch if its row would no longer read the same, and so do adding and removing a limit that another tab has just changed.

## A picked home

- Under the card of a picked home that doesn't match is the bargain for that home, however many homes match already. It moves each wish that the home falls short of to the home's own amount, and no other wish. Its count takes in every home that it adds, and it follows the search.
- "Bargain for this home" accepts it just as Accept does a listed bargain, and the home stays picked. A picked home that matches says "This home matches." and has no button.
- **Locks and limits come first.** A home that falls short of a locked wish, or is past a limit, has no bargain and no button. A line names each lock and limit that's in the way, and the bargain appears once none is.
- Pointing at the bargain, or focusing its button, previews it on the map and the sliders.
- The picked card's picture is small, to leave room for the bargain. Finding a home by address scrolls its card and bargain into view. A pick on the map doesn't scroll.
- A bargain's title never breaks between "sq" and "ft", here or in the list.

## Fingers, clicks and the map

- **Scrolling changes nothing,** wherever the swipe starts. A finger on a slider sets nothing until it lifts, which is a tap, or has moved some 8 to 15 pixels. If it has by then gone further sideways than up or down, it's a drag. Otherwise it's a scroll. Either way it stays one until it lifts. A touch that stops a gliding page is part of that scroll.
- **The second half of a double tap or click on a button can only press that same button.** A tap is a second half if it lands within half a second and 30 pixels of a press on a button. So is a click, if the system also counts it as a double click. A swipe or a finger's drag from there works as usual.
- **A click or tap on a pin picks that pin's home,** at any zoom, whether it's a match or in a preview. A pin includes its outline, and where pins overlap, the nearest middle wins. Off the pins, the nearest dot is picked, if there's one close by.
- The zoom buttons are below the map, so they never cover a home.

## Known gaps

- An address that isn't found gets no message, and the home that was picked before stays picked.
- The system's high-contrast colors hide some marks: a limit's mark, three of the four keys in the map's legend, and which tiles are solid.

## The code

It's in site/src, with each file's tests and styles beside it.

| Files | What they hold |
|-|-|
| terms, limits, home, bargain, offers, search, advice, prospect | The rules and their claims |
| gentlest | The search for the smallest concessions, and its claims |
| proofs/ | The lemmas for gentlest and offers |
| city, listings, renter, scale, wording, dollars | The made-up data, the sliders' ranges, the words and a typed rent |
| state, preview | What the page knows |
| double_press | The guard against the second half of a double tap or click |
| app and the rest | The views, and the claims about what their controls may do |

Of Stet's own parts, it uses the look, icons, dialog, combobox, extra/zoomable (with its buttons restyled to sit below the map) and extra/data_table's pagination. It leaves these:

- extra/data_table's table, since homes are picture cards, which a preview and the map share.
- toasts, since Undo should stay for as long as its bargain does.
- tooltips, since a dot on the map opens a whole card, and a finger can't hover.
- tabs, since the bargains, the matches and the map are meant to be seen together.
- extra/gestures for a finger on a slider, since it needs the browser's scrolling turned off.
- shortcuts, since there are few commands.
- range_slider for a wish and its limit, since a limit is optional and shows as a mark, and that part doesn't report when one thumb stops the other.
