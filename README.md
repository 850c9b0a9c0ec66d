# Can This Be Altered?

A counter interview for a dry cleaner's clerk whose tailor is out. It turns a customer's complaints about a jacket, trousers, a skirt or a dress into a **yes**, a **no** or **ask the tailor**, with a pinning diagram and a quote.

1. Pick the garment, and say where it's too tight, loose, short or long, and by how much.
2. If it has to be let out, measure the cloth that's folded inside its seams.
3. Say what's in the way: a lining, vents, a zipper or buttonholes.
4. Read out the answer. If the cloth falls short, the page offers the most that can be done.
5. Write the ticket and print it. The tailor finds it under **Tickets**, and can answer what was left for them, or revise it.
6. If the customer has more of the same, choose **Another like this** on the ticket.

The first screen has three examples to try, and **Prices** takes the shop's own prices, each of which is saved on leaving its field or pressing Enter. There's no server, so tickets and prices are kept in this browser only.

It's written in Stet, whose pages are experimental. It has only been tried in Chromium.

    stet run --watch    # serves it
    stet prove          # proves the claims
    stet test           # runs the tests, some of which need Chromium
    stet test --scripts # also kills a Chromium, which needs Python
    stet release        # writes the site to site/dist

## Limits

- **No tailor has checked the figures.** The brief gives no numbers, so the limits below, the follow-on work and the sample prices are our own. They're in `garment.stet`, `concern.stet` and `work.stet`, in site/src/rules. The proofs show that the page keeps to them, and not that they're good tailoring.
- Only the outer cloth is measured. A lining or a waistband that falls short is pieced at the quoted price, and the customer is told that it may be.
- Anyone at the page can answer as the tailor, since there's no signing in.
- Lengths are in inches and prices in dollars, with no tax.
- Folds are rounded down, which keeps the seam safe, but can make a no of a change that would only just fit.
- The price can depend on which folds are measured first. A jacket's waist that's $33.00 from its side seams may be $23.00 once the center back is measured too, and the answer doesn't say that measuring more could lower it.
- The tailor's no can come with an offer of a smaller change, which the tailor never made. Settling for it can be a yes, and the update then drops the tailor's answer and remark.
- If the tailor answers a ticket while it's being revised, the update makes a second ticket for the garment, even in one tab. The clerk is told, but one ticket has only the answer, and the other only the revision.
- Updating a ticket that another tab has already removed brings it back, and neither clerk is told.
- Remove doesn't ask first. Undo lasts ten seconds, or until a reload, and an interview that has no ticket yet goes when its tab is closed.
- A ticket that couldn't be saved is only in its own tab, and closing that loses it. If the browser allows the page no storage at all, so does a reload, and the warning says so. Other tabs don't know of it, and may give its number to someone else after it has been printed. Duplicating the tab copies it, and if the copies are then changed, each is saved.
- If two tabs save within a few milliseconds of each other, both give the same number, and one ticket is lost with no warning.
- The browser has room for about 2,400 tickets like the first example. They can only be removed one at a time, and there's no export or backup.
- If the saved tickets can't be read and fill over half of that room, there's no room to set them aside, so no ticket can be saved. The page says to remove old tickets, but lists none. The old text is unharmed, and has to be mended or cleared in the browser's own tools.
- A ticket from before pins were saved has only its total, and which kinds of answer it gave. If both still agree with today's, it gets no warning, even if a pin or one zone's answer has changed.
- The diagram of a leather or suede garment still draws pins, and a screen reader calls it a pinning diagram. Only the sentences speak of clips.
- A material of "Not sure" still says to pin, and gets no warning, though it could be leather.
- On a jacket's largest let-outs, the diagram's tags may touch, so long as their figures can be read.
- A ticket saves facts and not sentences, so a saved ticket follows any later rewording.
- An earlier version of the page drops the tailor's answers when it saves, or every ticket's saved pins, and may be unable to read the tickets once one has a price for the tailor's work. Nor does it see a price that this version has changed. So reload any open tabs after this version is released, and don't roll it back.

## The rules that it keeps

### Proved

These hold for every interview and price list, whatever the tailor answers. They're about what the page works out. What it shows, prints and saves is only tested.

**The pins**

- **No seam is let out beyond its spare cloth.** It's only let out where it has been measured, and it then keeps 3/8" folded inside, or 1/2" for a hem (`spread.stet`).
- No pin moves a seam past its limit in the table below, unless the tailor has said yes to a change that can't be made within the limits (`spread.stet`, `plan.stet`).
- **Left and right seams change equally.** Only the center back and a skirt's or dress's hem are pinned alone (`spread.stet`).
- **The seam changes add up exactly to the promised change,** around the body or on each arm, leg or hem (`spread.stet`). A complaint that gets a yes always has those pins, and one that gets a no has none (`finding.stet`).

**The quote**

- **Shared work is charged once.** A piece of work is on the quote once, at the listed price, if any pinned change needs it. Otherwise it isn't there at all (`quote.stet`, `plan.stet`).
- Each extra price above $0 that the tailor gives with a yes has one line of its own. The total is the sum of all the lines (`finding.stet`, `quote.stet`, `plan.stet`).
- Each change sets off just the work that's listed below. So only a lined garment is charged for lining work, and it's always charged for opening the lining if a seam other than a hem is pinned (`work.stet`).
- The notice that a lining or a waistband may need piecing is given once if a pinned change calls for it, and otherwise not at all (`notice.stet`, `plan.stet`).

**The answer**

- Each complaint about the garment is answered once, as it was recorded, and the questions are just those listed below (`job.stet`, `plan.stet`).
- Until the tailor answers it, a complaint gets the yes, no or ask that's set out below. Every reason that's given is true. An ask gives all of its reasons, and a no gives just those that make it a no (`concern.stet`, `finding.stet`, `plan.stet`).
- **The page only says no for want of cloth if there isn't enough.** No pins in that zone that are equal on the left and right could make the change, whatever the unmeasured folds hold. It only says "it would need recutting" if none could within the limits. If some could, within both the limits and the measured cloth, neither of those holds the change up (`fairness.stet`).
- If a change is too large and the tailor hasn't said yes, the page offers the largest smaller one that it can pin. That keeps within the limits and the measured cloth, and doesn't go too far against a neighboring zone (`finding.stet`).
- **A complaint that gets a no never holds up the zone next to it,** whether the page or the tailor said no (`fairness.stet`, `plan.stet`).
- The whole job has an answer once every complaint has one. It's a yes if all of them are, a no if any is, and otherwise a question for the tailor (`plan.stet`).

**The tailor's answers**

- **A tailor's answer never covers a change that the tailor didn't see.** The tailor can only answer what the page leaves to them. Their answer counts only while the complaint, what's in its way and the reasons for asking stay the same. A yes also needs enough measured cloth, and no "Not sure" for that zone (`ruling.stet`, `plan.stet`). That the form answers the complaint that it shows is only tested.
- An answer that counts takes the place of the page's own, and a yes leaves no reasons or offer (`finding.stet`, `plan.stet`).
- **Answering loses nothing that the clerk saved.** The ticket keeps its customer, date, interview and prices, and is worked out afresh at those prices. Putting the answers back as they were gives back just what the clerk saved, and an answer that can't be taken changes nothing (`book.stet`). This is proved for a ticket on its own. It's only tested that the ticket in the list is answered in that way, that a proper answer is taken and the others are kept, and that their order makes no difference.

**The tickets**

- **A new ticket keeps what it promised.** It records every price, and the answers, reasons, offers, pins, notices and charges that were given. It has the same answers and total for the list as it has when it's opened (`promise.stet`, `book.stet`).
- **Another garment isn't let out on the first one's cloth.** The copy of an interview has the same kind of garment, complaints, amounts and things in the way, but no folds. So until it's measured, nothing that's to be let out or down has pins or a yes (`job.stet`, `finding.stet`). That "Another like this" starts from that copy, without the first ticket's number, date, prices or tailor's answers, is only tested.
- A new ticket's number is higher than any before it, even a removed ticket's. Adding, updating, answering or removing a ticket leaves the others alone (`book.stet`).
- An update never overwrites a change that the clerk hasn't seen (`book.stet`). That the page remembers what they saw is only tested.
- **A ticket that's waiting to be saved isn't lost to another tab's save, and undoes none.** When it's fitted to the saved tickets, each new or updated ticket is either among them or still waiting, and no more are waiting than before. Saving one changes no other ticket, replaces only the one that its tab had seen, and never gives a new ticket a number that has been used (`backlog.stet`). It's only tested that the page keeps these through a reload and saves them, that none ends up in the list twice, and what becomes of a tailor's answer that's waiting.

### Where the proofs stop

- **Saving can still lose a ticket, or give its number twice.** That can happen when a tab is closed with a ticket that couldn't be saved, or when two tabs save at the same instant. The page warns of the first, but not the second.
- A ticket that was written under earlier rules keeps what it said then, and its pins aren't checked again.
- The proofs go by the folds as entered. The clerk is told to round each one down.
- That there really isn't enough cloth is proved for folds in eighths of an inch for a seam, and quarters for a hem. That the page offers no others is tested. With finer ones, an arm or a thigh could be refused a quarter inch that it has cloth for.
- The proofs trust that each answer about what's in the way belongs to its question. So a material that's edited in storage to "Lined" counts as everyday cloth.
- They don't show that the page always reaches an answer. That it never stops with an error on the way is only tested. Its sums and indexes, and that it has found seams to pin, are checked as it runs.
- The claims take their figures from `rulebook.stet` and `deserved.stet`, which repeat the rules below without reading the code's tables. To change a rule, change the code, those files and this README. Only a reader can check that the README agrees with them.

### Only tested

- That the cheapest seams are chosen. Whole jobs at random prices are compared with a plain search of every way to pin them. That search also checks the answers and offers in all sixteen zones (`search.tests`).
- That the rest of a job gets the same answers, offers, pins and quote as if the complaints that the page or the tailor refused had never been made.
- That a swipe up or down changes nothing, from every control on the counter. The touches are emulated, and no real device has been tried.
- That nothing says to pin leather or suede, on random jobs for each kind of garment.
- That prices and tickets outlast a killed Chromium (`test/crash.py`).
- That a failed save loses and doubles nothing on the page. Two tabs write, revise, remove and reload at random while Chromium's storage fills and empties (`unsaved.tests`).
- That 2,000 tickets like the first example fit in Chromium.
- That seams share a change in proportion to their room, and past the limits as set out below. The plain search checks the second.
- All that the page itself does: taking down the answers, writing lengths, wording the answer, showing the figures and the diagram, calling a quote an estimate, saying what it leaves out, bringing it all into view, warning on an old ticket, taking the tailor's answers, saying what they've changed and which have lapsed, saving, revising, starting another like a ticket without changing it, and the printout's contents. No real printer has been tried.

## How it decides

- Changes are asked for in quarter inches, up to 6". Pins are placed to a sixteenth. A seam joins two pieces, so moving it 1/8" changes the fit by 1/4".
- Each seam has a limit beyond which the garment loses its shape. Darts are only taken in.
- It always asks about the material and the lining. It asks about vents for any hips, and for a skirt's or dress's length; the zipper for a skirt's or dress's bust, waist or hips; the cuffs for a sleeve's length; and the hems for a leg's length.
- Of the sets of seams that have room, it takes the cheapest for the whole job, and shares the change among them in whole quarter inches. Each share is within a quarter inch of its proportion of the room.
- It's a **no** if the cloth would fall short however deep the unknown folds were, or if leather would be let out.
- It's **ask the tailor** if the change is past the seams' limits or depends on a seam that can't be reached. So is a change of over 1/2" beside working buttonholes, and one that goes over 2" against its neighbor's: one zone is let out and the next one up or down the body is taken in, by over 2" between them. So are letting out silk, satin or velvet, any other work on leather or beading, and any "Not sure".
- The seat and the thighs are neighbors, and the seat's change is added to one thigh's. The waist and the thighs aren't. Arms and lengths have no neighbors.
- A neighbor whose answer is no doesn't count toward the 2", for an answer or for an offer. Any other does, even one that's unfinished or waits for the tailor. What's offered for a refused zone keeps within 2" of each neighbor that counts.
- Otherwise it's a **yes**. Only a no can come before all the questions that matter have been answered. Measuring can stop once there's enough cloth, though measuring the rest may find a cheaper seam.
- A quote covers only the changes that are pinned, and says which it leaves out. It's an estimate if anything is waiting for the tailor.
- If any pinned change lets a lined garment out or down, the answer and the ticket say once that the lining may need a piece of other cloth, at no extra charge. They say the same of the waistband if a pinned change lets out the waist of trousers or a skirt. Neither notice changes an answer or a price.
- A ticket shows and prints what it said when it was written or last updated: each answer with its reasons and any offer, the pins, the diagram's figures, the notices, the charges and the total. Revising works it out afresh on the counter, by today's rules and at the ticket's own prices. The saved ticket changes only when the clerk updates it or the tailor answers.
- A ticket from before pins were saved is headed by the overall answer and the total that it saved, and the rest is worked out again. If today's answers or total differ from those it saved, it says so on screen and in print, and its quote's sum is marked "by today's rules". Tickets from the page's first version saved only the shop's own prices, so the rest of their work is charged at today's sample prices.
- If a ticket has changed since a revision of it began, or its number is in use when its removal is undone, both tickets are kept. The later one gets a new number, and the clerk is told.
- A change of prices outlasts a crash, as a ticket does. Prices that an earlier version of the page saved count until the shop next changes or resets one, and a change keeps the rest.
- If the saved tickets or prices can't be read, every screen says so. The next save starts afresh, and keeps the old text in the browser's storage as `tickets.unread` or `prices.unread`. An earlier version's prices are left where they were.

### When a save fails

- **While its tab is open, a failed save never loses a ticket or makes two of one.** A ticket, an update or a tailor's answer that couldn't be saved lasts through reloads and later interviews, unless it's removed. The list marks it "Not saved", and every screen warns that closing the tab loses it.
- Each of that tab's later saves takes as many of them as fit, with new tickets in order. That's any ticket, update, answer, removal or change of price, or the warning's **Save now**. Nothing is saved just because another tab has made room.
- Its interview stays on the counter, and can be corrected and tried again any number of times.
- Saving it undoes nothing that another tab has saved. If its number has been taken, or it updates a ticket that has since been changed or removed, it gets a new number at once, and the clerk is told. Its interview follows it there.
- A tailor's answer is given again to the ticket as it then is. If that complaint has been changed or answered meanwhile, or the ticket has gone, the answer is dropped and the tailor is told.

### The tape

- **Scrolling never changes an interview.** A swipe up or down leaves every amount as it was, wherever it starts, and even if it sets off sideways.
- A tap or a sideways drag on the tape sets it, as do the mouse and the keys.

### Leather and suede

- **The page never says to pin leather or suede.** It speaks of clips where it would of pins. The diagram and its figures are the same, and this README calls them pins either way.
- Wherever the diagram marks a change on them, the counter, the ticket and the printout say once, just under the answer: "Don't pin leather or suede, since the holes stay. Use clips." That goes for saved tickets too. A zone that only has a ✕ or a ? isn't marked for a change.

### The tailor's answers

- On an opened ticket, the tailor can answer yes or no, with an optional remark, to each complaint that's "Ask the tailor" when no tailor's answer is counted. The page's own yes or no can't be overruled.
- Each answer is saved at once, and can be changed or withdrawn. It works the ticket out afresh, at the ticket's own prices. The same answers give the same ticket in any order, and putting them back as they were gives back just what the clerk last saved.
- A **no** has no pins, charges or notices, and its offer follows the usual rule. The rest of the job comes out as if that complaint had never been made, though the tailor's other answers still count.
- A **yes** settles all of that complaint's reasons for asking, and none of its neighbor's. It has no offer. It needs an extra price from $0 to $9,999, which above $0 is a line of its own, "Tailor's work". The usual charges and notices apply as well.
- A yes is always pinned. If the change doesn't fit the limits, every seam first goes as far as its limit and its cloth allow. The rest is shared in proportion to the limits, as nearly as whole quarter inches and the cloth allow. In a tie, the quarter inch goes to the seam that's later in the list of pins.
- A yes can't be given while the measured cloth falls short, or a question that's asked for that zone is "Not sure". The ticket says what's missing.
- The ticket and its printout mark each answer as the tailor's, with its remark. They give the total that the clerk last saved if it differs, and name each zone whose pins have since been added, moved or removed.
- Revising keeps an answer only while that complaint's direction, amount and folds, the answers that are asked for its zone, and its reasons for asking are all unchanged. Otherwise it lapses, and the counter says so before the update. An answer counts as a change to the ticket, for a revision that's under way. That revision goes by the answers as they were when it began.
- A ticket from before pins were saved has to be updated before it's answered, and says so. The same goes for a complaint to which today's rules give another answer than the ticket does, and for a ticket that has an answer whose reasons today's rules have changed.
- If the clerk changes a complaint in another tab while the tailor is answering it, the form starts afresh. An answer that was already on its way isn't saved, and the tailor is told.

### Another like this

- Every ticket has the button, however old it is and whatever its answer was. It isn't printed. It closes the ticket and starts an interview with the same name, phone and note, kind of garment, complaints and amounts, and things in the way. Whatever was on the counter is cleared, with the usual Undo.
- **The folds aren't copied,** not even "Can't get at it", since two garments that look alike can have different cloth inside. So anything that's let out or down has to be measured again, even if it was a no for want of cloth.
- **Nor are the tailor's answers,** since the tailor hasn't seen this garment.
- It's a new interview, by today's rules and prices, and is quoted in full. It joins the list when its ticket is written, with the next number and that day's date.
- Starting, writing or giving it up never changes the first ticket. Once both are written, revising or removing either leaves the other as it was.

### How far a line of stitches may move

| Where | Limits |
|-|-|
| Jacket's chest | center back 1/4", sides 1/4" |
| Jacket's waist or hips | center back 1/2", sides 1/2" |
| Upper arms | outer seam 3/8", inner seam 1/4" |
| Trousers' waist | center back 1", sides 1/4" |
| Seat | center back 1/2", sides 1/4" |
| Thighs | inseam 1/2", side 1/4" |
| Bust | center back 1/4", sides 3/8" |
| Skirt's or dress's waist | center back 1/2", sides 1/2", darts 1/4" |
| Skirt's or dress's hips | center back 1/2", sides 1/2" |
| Hems | sleeves 2", legs 5", a skirt or a dress 6" |

### The work that follows

Each seam or hem that's pinned is resewn. These go with it.

| Work | When |
|-|-|
| Open the lining | a seam of a lined garment moves |
| Rehem the lining | a hem of a lined garment moves |
| Open the waistband | the waist of trousers or a skirt changes |
| Reset the zipper | its seam moves, in a zone where it's asked about |
| Rebuild a vent, and refit any lining there | its seam or the hem moves, in a zone where it's asked about |
| Move the buttons, or work around the buttonholes | a sleeve that has them changes length |
| Remake turned-up cuffs | a leg that has them changes length |
| Face the hem | letting it down leaves under 1" folded |
| Press | anything is let out or down |

## The code

In site/src, `rules/` has the rules, with no state or views. There, `rulebook.stet`, `deserved.stet`, `fairness.stet` and `proofs/` only serve claims and tests. The page mustn't call them, or one slip would change both a rule and its check. A `Plan` is worked out by today's rules, and a `Promise` is the plain copy of it that a ticket saves and the answer is drawn from. A `Referral` is what the tailor is asked, and a `Ruling` is their answer to it. `counter.stet`, `price_list.stet`, `shop.stet`, `outbox.stet` and `screens.stet` have the state. Every change to a ticket goes into the tab's `Backlog`, and stays there until `shelf.stet` has saved it. `words/` has the sentences, `drawing/` the diagram, and `views/` the rest of the page.

It uses Stet's look, icons, tabs, dialog, toasts and data_table. These parts were left:

- **data_table, for the quote and the price list.** One is a receipt and the other a form, with nothing to sort or filter. The tickets do use it.
- **zoomable.** The diagram is meant to be seen whole, and each figure on it is also in the list beside it.
- **tooltips.** Hints are written on the page, since a counter's tablet has no pointer to rest.
- **extra/undo.** Only clearing an interview or removing a ticket needs undoing, and a toast does each. The tailor's answers are withdrawn on the ticket.
