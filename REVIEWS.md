# Reviews

## 2027-01-08, after "Another like this"

Two bugs, both after a save has failed for want of room. I found no fault in the answers, pins or quotes.

### What I tried

All of it was on the built page, in Chromium.

- 327 random interviews, with their answers compared with a separate model of README.md's rules, and their pins and sums checked. On each I gave the tailor's answers in two orders and withdrew them, revised it, started another like it, and undid that.
- Double clicks and double taps in six sizes of window, odd prices and names, searches, a three-page note, printing in dark mode, and the tags on a jacket that's let out by up to 6".
- Two tabs, a killed browser, saved tickets that were cut short, a ticket from the first version, and a full browser. That held 2,415 tickets, and took about a second to save.

### Bugs

**1. Once another tab has made room, a ticket that couldn't be saved is never saved, and is lost.**

- Input: fill the browser with 2,415 tickets like the first example, and open two tabs. In the first, write another like ticket 2415. That's ticket 2416, and the page warns that it isn't saved. Choose "Another like this" on it, and measure the folds. In the second tab, remove five old tickets. In the first, write the ticket.
- Right answer: 2416 and 2417 are both saved. README.md says of such a ticket that "it's then saved with the next ticket, if there's room by then". Both are saved if the same five are removed in the first tab.
- What it did: it saved neither, and went on listing the five that were removed. It told the clerk to reload, make room and file it again from the counter. After the reload only 2417 could be filed, and 2416 was gone.
- A ticket that's written in the second tab has the same effect. The first tab then can't save a new ticket, an update or a removal until it's reloaded, though there's room.

**2. Trying a failed update again, with a correction, makes two tickets for one garment.**

- Input: in one tab, with the browser full, revise Ada's trousers (ticket 1) to have turned-up cuffs, and choose "Update ticket 1". The page warns that it isn't saved. Close the ticket, make room without reloading, correct her phone number, and choose "Update ticket 1" again.
- Right answer: one ticket, No. 1, at $20.00 and with the new number. README.md keeps both only "if a ticket has changed since a revision of it began", and nothing but this revision has touched it.
- What it did: it said "Ticket 1 has changed meanwhile, so this one is now ticket 2". The list then had two tickets at $20.00, and ticket 1 had the wrong phone number.

### For the owner to decide

README.md names each of these but the last. I tried them, and each could hurt someone.

- **Two tabs that write at the same instant lose a ticket with no warning.** By script, that happened three times out of three, and the tab that lost opened the other customer's ticket.
- **"Another like this" on a ticket that couldn't be saved clears its only lasting copy.** If the next one can't be saved either, the warning says to reload, and that loses the first. A customer with several garments is just who would meet this. The lost ticket may have been printed, and an unsaved ticket's number can go to another customer.
- **An earlier version of the page loses the tailor's answers.** The version before them dropped a $0 yes with no warning. After a $15 yes it couldn't read the tickets, and its next ticket was No. 1 again.
- **A ticket from before pins were saved can change its answer with no warning.** Take trousers with a yes for the waist, the seat out 2", the thighs in 1 1/2", and "Not sure" for the hems. The seat and thighs were once a yes, and now show "Ask the tailor", since the total and the kinds of answer still agree.
- **A yes doesn't depend on the cloth in a lining or a waistband,** which is never measured. The shop bears the cost of piecing it.
- **Rounding down can turn a customer away.** A trouser waist with 7/16" folded in each seam has cloth for 1/4". It's entered as 3/8", and gets "There's no spare cloth that can be used".
- **Closing a tab loses its interview,** and Remove, which doesn't ask first, can't be undone after a reload or ten seconds. There's no backup.
- **Updating a ticket that another tab has removed brings it back,** and neither clerk is told.
