# Nearly Home

An apartment search that answers an empty result with the smallest concessions that bring homes back. It searches 640 made-up listings in a made-up city, and runs in the browser with no server.

Set your rent, bedrooms, floor area, commute, pets and moving date, and lock the wishes that you can't give up. While fewer homes match than you'd like to choose from, the page lists bargains, such as "Pay $40 more and move a week later". Point at one to see it on the map and the sliders, preview its homes, and accept it or undo it. Your search is kept in the browser.

It's written in Stet, whose pages are experimental, and has only been tried in Chromium. It needs Node 22.15 or later, and its page tests need Chromium.

    stet run --watch    # serves it at http://127.0.0.1:8080
    stet test           # runs the tests
    stet prove          # proves the claims
    stet release        # writes the site to site/dist

## The rules that it keeps

These are **proved**, for any listings, wishes and locks.

- **A locked wish is never loosened.** No listed bargain changes it, and nor does accepting a bargain or setting a wish by hand. Undo never loosens any wish.
- **Accepting a bargain yields exactly the number of homes that it promised.** They're the homes that it previews, and none that matched before is lost.
- **No bargain is offered if another listed one brings back the same homes while asking less on some wish and no more on any.** In fact, no way to bring back those homes asks less on any wish, listed or not.
- There's always a bargain, unless you have enough homes or your locks allow no more. Each adds at least one home.
- Undo, straight after accepting, puts the wishes back as they were.

These are **only tested**.

- The search finds the gentlest way to add a given number of homes. It's compared with trying every group, on small generated markets. Which alternatives are listed, and their order, are tested by examples.
- The page passes the right values to the proved rules, and shows their answers: the counts, sentences, cards, histograms, map and advice about locks.
- The listings, saving, two tabs at once, and the layout on a phone.

## Where the brief was silent

- "Few" means fewer than the number of homes that you'd like, which starts at 5. The list has about three of the smallest steps, and up to three ways to reach that number, or to get as near as your locks allow. If they allow too few, the page says what each lock costs.
- "Smallest" needs a rate of exchange. A bedroom counts as $300 a month, a step of the pet policy as $250, a minute as $10, a day as $5 and a square foot as $1, and each wish that's touched adds $30.
- Pet policies are a ladder: none, cats, small dogs, large dogs. Each allows those before it.
- A locked wish can't be moved by hand either. Undo can still tighten one that you locked after a bargain.
- Bargains are undone from the latest back. Setting a wish by hand takes it out of the accepted bargains, so Undo leaves it as you set it.
- "Start as" begins a new search with its own wishes and locks, and asks first if you've changed anything.
- A saved moving date stays on its day, even once that has passed. Each home comes free every 91 days, so the listings never run out. "Today" is the day that the page was loaded.

## The code

It's in site/src, with each file's tests and styles beside it.

| Files | What they hold |
|-|-|
| terms, home, bargain, offers, search | The rules and their claims |
| gentlest | The search that proposes bargains, which the proofs don't rely on |
| city, listings, renter, scale, wording | The made-up data, the sliders' ranges and the words |
| state, preview | What the page knows |
| app and the rest | The views |

Of Stet's own parts, it uses the look, icons, dialog, extra/zoomable and extra/data_table's pagination. It leaves these:

- extra/data_table's table, since homes are picture cards, which a preview and the map share.
- toasts, since Undo should stay for as long as its bargain does.
- tooltips, since a dot on the map opens a whole card, and a finger can't hover.
- tabs, since the bargains, the matches and the map are meant to be seen together.
- shortcuts and range_slider, since there are few commands, and each wish has only one limit.
