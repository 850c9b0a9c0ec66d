# Can This Be Altered?

This page is for a dry cleaner's clerk whose tailor is out. It asks what's wrong with the fit of a jacket, trousers, a skirt or a dress, and answers **yes**, **no** or **ask the tailor**, with a pinning diagram and a quote. It then writes a ticket, on which the tailor can answer what was left for them. There's no server, so tickets and prices are kept in one browser.

## Take a garment from the interview to its ticket

The page is written in Stet. Run this in the project's folder, and open the address that it prints.

    stet run

Ada's trousers are 1 1/2" too long.

1. Choose **Trousers**, and then **Too long** beside **Leg length**.
2. Press **+** twice, so that the amount is 1 1/2".
3. Choose **Wool, cotton or a blend**, **No lining** and **Plain hems**. The answer is **Yes**, with each leg hem 1 1/2" up, for $14.00.
4. Type Ada as the **Customer's name**, and choose **Write the ticket**. It opens as **No. 1 · Ada**, ready to print.
5. Choose **Close**, and find it again under **Tickets**.

If something is too tight or too short, the page also has you measure the cloth that's folded inside. The first screen has three more examples, and **Prices** takes the shop's own prices.

## What's proved, and what's only tested

The proofs are about what the page works out. They hold for every interview and price list, whatever the tailor answers. What the page shows, prints and saves is only tested. The files named here are in site/src/rules.

### Proved

- **No seam is let out beyond its spare cloth.** It has to have been measured, and it keeps 3/8" folded inside, or 1/2" for a hem. No pin goes past its seam's limit either, unless the tailor has said yes to a change that needs it (`spread.stet`, `plan.stet`).
- **Left and right seams change equally.** Only the center back and a skirt's or dress's hem are pinned alone (`spread.stet`).
- **The seam changes add up exactly to the promised change,** around the body or on each arm, leg or hem. A yes always has those pins, and a no has none (`spread.stet`, `finding.stet`).
- **Shared work is charged once.** The quote has just [the work](#the-quote) that its pinned changes need, once each and at the listed price, and a line for each extra price above $0 that the tailor gives. The total is their sum. Each notice is given once if it's called for, and otherwise not at all (`work.stet`, `quote.stet`, `notice.stet`, `plan.stet`).
- **Each complaint gets the answer that [the rules](#the-answer) give it,** after just the questions that they list, until the tailor answers it. Every reason is true. An ask gives all of its reasons, and a no gives just those that make it a no. The offer and the whole job's answer follow the rules too (`job.stet`, `concern.stet`, `finding.stet`, `plan.stet`).
- **The page only says no for want of cloth if there isn't enough** for any pins that are equal on the left and right, whatever the unmeasured folds hold. It only says "it would need recutting" if no such pins fit the limits. If some fit both the limits and the measured cloth, neither of those holds the change up (`fairness.stet`).
- **A complaint that gets a no never holds up the zone next to it,** whether the page or the tailor said no (`fairness.stet`, `plan.stet`).
- **A tailor's answer never covers a change that the tailor didn't see.** It takes the place of the page's own only while [it stands](#the-tailors-answers) (`ruling.stet`, `finding.stet`, `plan.stet`).
- **Answering a ticket loses nothing that the clerk saved.** It keeps its customer, date, interview and prices, and is worked out afresh at those prices. Putting the answers back as they were gives back just what the clerk last saved, and an answer that can't be taken changes nothing (`ticket.stet`).
- **A new ticket keeps what it promised.** It records every price, and the answers, reasons, offers, pins, notices and charges that were given. It has the same answers and total for the list as when it's opened (`promise.stet`, `ticket.stet`).
- **Another garment isn't let out on the first one's cloth.** The copy of an interview has the same garment, complaints, amounts and things in the way, but no folds. So until it's measured, nothing that's to be let out or down has pins or a yes (`job.stet`, `finding.stet`).
- **An update never overwrites a change that the clerk hasn't seen.** A new ticket's number is higher than any before it, even a removed ticket's, and a change to one ticket leaves the others alone (`book.stet`). A new or updated ticket that's [waiting to be saved](#when-a-save-fails) isn't lost when it's fitted to another tab's save, and that leaves no more waiting than before. Saving it undoes no other save, and reuses no number (`backlog.stet`).

The proofs stop short of the browser's storage, where [a ticket can still be lost](#limits) or its number given twice. They go by the folds as entered, and don't check again the pins of a ticket that was written under earlier rules. That there isn't enough cloth is proved for folds in eighths of an inch, or quarters for a hem, and it's tested that the page offers no others. The proofs also trust that each reply belongs to its question, so a material that's edited in storage to "Lined" counts as everyday cloth.

### Only tested

- The page uses the proved rules as it should. It answers the complaint and the ticket that the tailor is looking at, remembers what the clerk last saw, and starts another garment from the copy.
- The page reaches an answer, and doesn't stop with an error. Its sums and indexes, and that it has found seams to pin, are checked as it runs.
- The cheapest seams are chosen, and share the change as the rules say. Whole jobs at random prices are compared with a plain search of every way to pin them (`search.tests`).
- The rest of a job comes out as if its refused complaints had never been made. A proper answer from the tailor is taken, their other answers still count, and the same answers give the same ticket in any order.
- Tickets and prices outlast a killed browser (`test/crash.py`), and 2,000 tickets fit in one.
- Any rule below that isn't named as proved is only tested too, mostly by using the page and reading it back.

Stet's pages are experimental, and this one has only been tried in Chromium. Touches were emulated, and no real printer has been tried.

## The rules

### The interview

- A change is asked for in quarter inches, up to 6". A tap or a sideways drag sets the tape, as do the mouse and the keys. **Scrolling never changes an interview,** wherever the swipe starts, and even if it sets off sideways.
- The clerk is told to round each fold down. Measuring can stop once there's enough cloth.
- The page always asks about the material and the lining. It asks about vents for any hips, and for a skirt's or dress's length; the zipper for a skirt's or dress's bust, waist or hips; the cuffs for a sleeve's length; and the hems for a leg's length.
- Each tab has its own interview, which outlasts a reload. Clearing it can be undone.

### The answer

- It's a **no** if the cloth would fall short however deep the unknown folds were, or if leather would be let out. Only a no can come before all the questions that matter have been answered.
- It's **ask the tailor** if the change is past the seams' limits or depends on a seam that can't be reached. So is a change of over 1/2" beside working buttonholes, letting out silk, satin or velvet, any other work on leather or beading, and any "Not sure".
- It's also for the tailor if one zone is let out and its neighbor is taken in, by over 2" between them. Neighbors are next to each other up or down the body. The seat's change is added to one thigh's, the waist and the thighs aren't neighbors, and arms and lengths have none. Any neighbor counts unless its answer is no, even one that's unfinished or waits for the tailor.
- Otherwise it's a **yes**.
- If a change is too large and the tailor hasn't said yes, the page offers the largest smaller one that it can pin. That keeps within the limits, the measured cloth, and 2" of each neighbor that counts.
- The whole job has an answer once every complaint has one. It's a yes if all of them are, a no if any is, and otherwise a question for the tailor.

### The pins

Pins are placed to a sixteenth. A seam joins two pieces, so moving it 1/8" changes the fit by 1/4". Of the sets of seams that have room, the page takes the cheapest for the whole job. They share the change in whole quarter inches, each within a quarter inch of its proportion of the room. Darts are only taken in, and each line of stitches has a limit beyond which the garment loses its shape.

| Where | Limits |
|-|-|
| Jacket's chest | center back 1/4", sides 1/4" |
| Jacket's waist or hips | center back 1/2", sides 1/2" |
| Upper arms | outer seam 3/8", inner seam 1/4" |
| Trousers' waist | center back 1", sides 1/4" |
| Seat | center back 1/2", sides 1/4" |
| Thighs | inseam 1/2", side 1/4" |
| Bust | center back 1/4", sides 3/8" |
| Skirt's or dress's waist | center back 1/2", sides 1/2", darts 1/4" |
| Skirt's or dress's hips | center back 1/2", sides 1/2" |
| Hems | sleeves 2", legs 5", a skirt or a dress 6" |

**No sentence says to pin leather or suede.** The page speaks of clips, which this README calls pins too. If the diagram marks a change on them, with more than a ✕ or a ?, then the counter, any ticket and its printout say once, just under the answer: "Don't pin leather or suede, since the holes stay. Use clips."

### The quote

A quote covers only the changes that are pinned, and says which it leaves out. It's an estimate if anything is waiting for the tailor. Each seam or hem that's pinned is resewn, and this work goes with it.

| Work | When |
|-|-|
| Open the lining | a seam of a lined garment moves |
| Rehem the lining | a hem of a lined garment moves |
| Open the waistband | the waist of trousers or a skirt changes |
| Reset the zipper | its seam moves, in a zone where it's asked about |
| Rebuild a vent, and refit any lining there | its seam or the hem moves, in a zone where it's asked about |
| Move the buttons, or work around the buttonholes | a sleeve that has them changes length |
| Remake turned-up cuffs | a leg that has them changes length |
| Face the hem | letting it down leaves under 1" folded |
| Press | anything is let out or down |

If a pinned change lets a lined garment out or down, a notice on the answer and the ticket says that the lining may need a piece of other cloth, at no extra charge. Another says so of the waistband, if one lets out the waist of trousers or a skirt.

### Tickets

- A ticket shows and prints what it promised when it was written, updated or answered. **Revise** works it out afresh on the counter, by today's rules and at its own prices, and updating it keeps its number and date.
- If a ticket has been changed or answered since a revision of it began, or its number is in use when its removal is undone, both tickets are kept. The later one gets a new number, and the clerk is told.
- **Another like this,** which is on every ticket but isn't printed, closes it and puts a copy of its interview on the counter, with the same name, phone and note. No folds are copied, not even "Can't get at it", and nor are the tailor's answers. The copy is quoted in full, by today's rules and prices. Once it's written, it's a ticket of its own, with the next number and that day's date.
- A ticket from before pins were saved is headed by the overall answer and the total that it saved, and the rest is worked out again. If today's answers or total differ, it says so on screen and in print, and its quote's sum is marked "by today's rules". Tickets from the first version saved only the shop's own prices, so the rest of their work is charged at today's sample prices.

### The tailor's answers

- On an opened ticket, the tailor can answer yes or no, with an optional remark, to each complaint that's "Ask the tailor" when no tailor's answer is counted. The page's own yes or no can't be overruled. Each answer is saved at once, and can be changed or withdrawn.
- An answer stands only while that complaint's direction, amount and folds, the replies that are asked for its zone, and its reasons for asking are all unchanged. If a revision changes any of those, the counter says that the answer has lapsed, and the update drops it. A revision goes by the answers as they were when it began.
- A **no** has no pins, charges or notices, and may have an offer.
- A **yes** settles all of that complaint's reasons for asking, and none of its neighbor's. It has no offer. It needs an extra price from $0 to $9,999, which is quoted as "Tailor's work" on top of the usual charges. It can't be given while the measured cloth falls short, or a question for that zone is "Not sure", and the ticket says what's missing.
- If a yes doesn't fit the limits, every seam first goes as far as its limit and its cloth allow. The rest is shared in proportion to the limits, as nearly as whole quarter inches and the cloth allow. In a tie, the quarter inch goes to the seam that's later in the list of pins.
- The ticket and its printout mark each answer as the tailor's, with its remark. They give the total that the clerk last saved if it differs, and name each zone whose pins have since been added, moved or removed.
- A ticket has to be updated before it's answered, and says so, if it's from before pins were saved, if today's rules give that complaint another answer, or if they've changed the reasons behind any of the tailor's answers on it.
- If the clerk changes a complaint in another tab while the tailor is answering it, the form starts afresh. An answer that was already on its way isn't saved, and the tailor is told.

### Saving

- A price is saved on leaving its field or pressing Enter. Prices that an earlier version saved count until the shop resets them, and changing one keeps the rest.
- If the saved tickets or prices can't be read, every screen says so. The next save starts afresh, and the old text stays in the browser's storage, as `tickets.unread` or `prices.unread` unless it was an earlier version's prices.

### When a save fails

- **While its tab is open, a failed save never loses a ticket or makes two of one.** A ticket, an update or a tailor's answer that couldn't be saved lasts through reloads and later interviews, unless it's removed. The list marks it "Not saved". Its interview stays on the counter, and can be corrected and tried again any number of times.
- Each of that tab's later saves takes as many of them as fit, with new tickets in order. That's any ticket, update, answer, removal or change of price, or the warning's **Save now**. Nothing is saved just because another tab has made room.
- If another tab takes its number, or changes or removes the ticket that it updates, it gets a new number at once, and the clerk is told. Its interview follows it there, and so does the ticket if it's open. It may have been printed with the old number.
- A tailor's answer is given again to the ticket as it then is. If that complaint has been changed or answered meanwhile, or the ticket has gone, the answer is dropped and the tailor is told.
- **Closing the tab loses what isn't saved,** as every screen warns. If the browser allows the page no storage at all, so does a reload, and the warning says so. Duplicating the tab copies it, and if the copies are then changed, each is saved.

## Limits

**The tailoring**

- **No tailor has checked the figures.** The brief gives no numbers, so the seams' limits, the follow-on work and the sample prices are our own. Lengths are in inches and prices in dollars, with no tax.
- Only the outer cloth is measured, so the shop bears the cost of piecing a lining or a waistband.
- Rounding down can turn away a change that would only just fit. A trouser waist with 7/16" in each fold has cloth for 1/4", but gets a no.
- The price can depend on which folds are measured, and the answer doesn't say so. An unlined jacket's waist, let out 1", is $33.00 from its side seams, and $23.00 once the center back is measured too.
- Two limits on leather are settled, and will stay. Its diagram still draws pins, and a screen reader calls it a pinning diagram. A material of "Not sure" still says to pin, with no warning, though it could be leather.
- On a jacket's largest let-outs, the diagram's tags may touch, so long as their figures can be read.

**The tailor**

- Anyone at the page can answer as the tailor, since there's no signing in.
- The tailor's no can come with an offer that the tailor never made. Settling for it can be a yes, and the update then drops the tailor's answer and remark.
- An answer during a revision makes two tickets for one garment, even in one tab. One has only the answer, and the other only the revision.

**The browser**

- **If two tabs save within a few milliseconds, one ticket is lost with no warning.** Both give the same number, and the tab that lost shows the other customer's ticket.
- Updating a ticket that another tab has already removed brings it back, and neither clerk is told.
- Remove doesn't ask first. Undo lasts ten seconds, or until a reload, and an interview that has no ticket yet goes when its tab is closed.
- There's room for about 2,400 tickets like the first screen's jacket, and with that many a save can take about a second. They can only be removed one at a time, and there's no export or backup.
- If the saved tickets can't be read and fill over half of that room, they can't be set aside, so no ticket can be saved. The page says to remove old tickets, but lists none. The old text has to be mended or cleared in the browser's own tools.

**Other versions**

- A ticket from before pins were saved gets no warning if its total and its kinds of answer still agree with today's, even if a pin or one zone's answer has changed.
- A ticket saves facts and not sentences, so it follows any later rewording.
- An earlier version of the page may drop the tailor's answers or every ticket's pins when it saves, or fail to read the tickets and start again at No. 1. Nor does it see later changes of price. So reload any open tabs after a release, and don't roll one back.

## The code

    stet run --watch    # serves the page, and follows your edits
    stet prove          # proves the claims
    stet test           # runs the tests, some of which need Chromium
    stet test --scripts # also kills a Chromium, which needs Python
    stet release        # writes the site to site/dist

Everything below is in site/src.

**`rules/` has the rules,** with no state or views. The figures are in `garment.stet`, `concern.stet` and `work.stet`. A `Job` is an interview, and its `Features` are the clerk's replies about what's in the way. A `Plan` is worked out from it by today's rules, with a `Verdict` for each complaint. A `Promise` is the plain copy of that, which is drawn, and which a `Ticket` saves. A `Referral` is what the tailor is asked, and a `Ruling` is what they say. The `Book` numbers the tickets, a `Backlog` has one tab's unsaved changes to it, and a `Bookmark` follows a ticket whose number may change.

`rulebook.stet`, `deserved.stet`, `fairness.stet` and `proofs/` repeat the rules for claims and tests. The page mustn't call them, or one slip would change both a rule and its check. To change a rule, change the code, those files and this README. Only a reader can check that the README agrees with them.

**The top folder has the state.** A new or revised ticket passes through the first four of these, in order.

| File | What it does |
|-|-|
| `counter.stet` | keeps the interview, and files its ticket |
| `shop.stet` | adds, updates, rules on and removes tickets |
| `outbox.stet` | keeps the backlog, and saves what fits |
| `shelf.stet` | reads and writes the book that every tab shares |
| `price_list.stet` | keeps the prices |
| `screens.stet` | says which screen is showing, and which ticket is open |

**`words/` has the answers, reasons, warnings and messages.** The names of garments, seams, features and work are in their tables in `rules/`, and fixed headings, buttons and instructions are in the view that shows them. `drawing/` has the diagram, and `views/` the rest of the page.

**What's saved keeps its old form,** so some types are stored under other names. `StoredChange` and `StoredOriginal` are converted by hand, so `stet check` asks you to vouch for them whenever a ticket's types change. The .json files in `views/` are what earlier versions saved, and tests open each.

**Tests are filed by rule,** beside the code or in a file of their own, such as `views/unsaved.tests`. Their shared helpers are in `clerk.tests`, `stored.tests` and `rules/samples.tests`.

The page uses Stet's look, icons, tabs, dialog, toasts and data_table. These parts were left:

- **data_table, for the quote and the price list.** One is a receipt and the other a form, with nothing to sort or filter.
- **zoomable.** The diagram is meant to be seen whole, and each figure on it is also in the list beside it.
- **tooltips.** Hints are written on the page, since a counter's tablet has no pointer to rest.
- **extra/undo.** Only clearing an interview or removing a ticket needs undoing, and a toast does each.
