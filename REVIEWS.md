# Reviews

## 2027-01-08, after "Another like this"

Two bugs, both after a save has failed for want of room. I found no fault in the answers, pins or quotes.

### What I tried

All of it was on the built page, in Chromium.

- 327 random interviews, with their answers compared with a separate model of README.md's rules, and their pins and sums checked. On each I gave the tailor's answers in two orders and withdrew them, revised it, started another like it, and undid that.
- Double clicks and double taps in six sizes of window, odd prices and names, searches, a three-page note, printing in dark mode, and the tags on a jacket that's let out by up to 6".
- Two tabs, a killed browser, saved tickets that were cut short, a ticket from the first version, and a full browser. That held 2,415 tickets, and took about a second to save.

### Bugs

**1. Once another tab has made room, a ticket that couldn't be saved is never saved, and is lost.**

- Input: fill the browser with 2,415 tickets like the first example, and open two tabs. In the first, write another like ticket 2415. That's ticket 2416, and the page warns that it isn't saved. Choose "Another like this" on it, and measure the folds. In the second tab, remove five old tickets. In the first, write the ticket.
- Right answer: 2416 and 2417 are both saved. README.md says of such a ticket that "it's then saved with the next ticket, if there's room by then". Both are saved if the same five are removed in the first tab.
- What it did: it saved neither, and went on listing the five that were removed. It told the clerk to reload, make room and file it again from the counter. After the reload only 2417 could be filed, and 2416 was gone.
- A ticket that's written in the second tab has the same effect. The first tab then can't save a new ticket, an update or a removal until it's reloaded, though there's room.

**2. Trying a failed update again, with a correction, makes two tickets for one garment.**

- Input: in one tab, with the browser full, revise Ada's trousers (ticket 1) to have turned-up cuffs, and choose "Update ticket 1". The page warns that it isn't saved. Close the ticket, make room without reloading, correct her phone number, and choose "Update ticket 1" again.
- Right answer: one ticket, No. 1, at $20.00 and with the new number. README.md keeps both only "if a ticket has changed since a revision of it began", and nothing but this revision has touched it.
- What it did: it said "Ticket 1 has changed meanwhile, so this one is now ticket 2". The list then had two tickets at $20.00, and ticket 1 had the wrong phone number.

### For the owner to decide

README.md names each of these but the last. I tried them, and each could hurt someone.

- **Two tabs that write at the same instant lose a ticket with no warning.** By script, that happened three times out of three, and the tab that lost opened the other customer's ticket.
- **"Another like this" on a ticket that couldn't be saved clears its only lasting copy.** If the next one can't be saved either, the warning says to reload, and that loses the first. A customer with several garments is just who would meet this. The lost ticket may have been printed, and an unsaved ticket's number can go to another customer.
- **An earlier version of the page loses the tailor's answers.** The version before them dropped a $0 yes with no warning. After a $15 yes it couldn't read the tickets, and its next ticket was No. 1 again.
- **A ticket from before pins were saved can change its answer with no warning.** Take trousers with a yes for the waist, the seat out 2", the thighs in 1 1/2", and "Not sure" for the hems. The seat and thighs were once a yes, and now show "Ask the tailor", since the total and the kinds of answer still agree.
- **A yes doesn't depend on the cloth in a lining or a waistband,** which is never measured. The shop bears the cost of piecing it.
- **Rounding down can turn a customer away.** A trouser waist with 7/16" folded in each seam has cloth for 1/4". It's entered as 3/8", and gets "There's no spare cloth that can be used".
- **Closing a tab loses its interview,** and Remove, which doesn't ask first, can't be undone after a reload or ten seconds. There's no backup.
- **Updating a ticket that another tab has removed brings it back,** and neither clerk is told.

## 2027-01-08, a second look

Three more bugs. The first can happen in ordinary use on a touch screen. The code hasn't changed since the review above, so its two bugs are still open.

### What I tried

I read the rules and the views, and tried the built page in Chromium where the review above hadn't.

- Scrolling by touch on a phone and a tablet. The touches were emulated, and no real device was tried.
- An interview by keyboard alone, typing in the middle of a name, an input method, odd characters in a note, and prices typed in five other locales.
- Eighteen ways to type the tailor's price, two half-filled answers at once, and clearing a fold and putting it back during a revision.
- Coming back to the page by Back, a frozen tab, blocked storage, several Undos in a row, and a browser that's killed after a change of price, a removal or an update.
- Sorting and filtering the list, dates in another time zone, a ticket printed to PDF with a warning showing, and a large book that can't be read.

### Bugs

**1. Scrolling with a finger changes a measurement, if the swipe starts on its tape.**

- Input: on a touch screen, enter Ada's trousers, with the legs 1 1/2" too long. Put a finger on the middle of the yellow tape, and swipe straight up to scroll down to her name. Write the ticket.
- Right answer: each leg hem 1 1/2" up. The clerk only scrolled, and the pins have to make the change that the customer asked for. A swipe that starts just below the tape leaves it at 1 1/2".
- What it did: the page scrolled, and the amount jumped to where the finger had landed. The ticket said "Each leg hem, 3 1/4" up", and a swipe further right made it 5". A hem that's cut to that can't be put back.
- It happened on every such swipe, at 390 × 800, 820 × 1180 and 1180 × 820. It's easy to miss, since the swipe can carry the figure off the screen, and the bar still says "Yes, Total $14.00". On the phone, the tape is 335 of the 390 pixels across.
- It does the same in a revision. Correcting only Ada's phone number, with one such swipe on the way, replaced ticket 1's 1 1/2" with 3 1/4". There was no warning or Undo.

**2. A crash takes back a saved price with no warning, though a later ticket survives.**

- Input: under Prices, set "Resew the center back seam" to 20, "Resew both side seams" to 30 and "Rehem both legs" to 16, three seconds apart, pressing Enter after each. Write Ada's trousers, at $16.00. Kill the browser 20 seconds later. Open the page again, and choose "Another like this" on her ticket.
- Right answer: $16.00. README.md says that each price "is saved on leaving its field or pressing Enter", and gives no limit about a crash.
- What it did: her ticket was there at $16.00, but the new quote was $14.00. The first two prices were kept and the third was back at the sample price, so the list looked as if it had been saved.
- It happened in all four tries with a kill 2 to 40 seconds after the ticket. Nothing was lost after 75 seconds, or when the browser was closed properly.

**3. If a large book of tickets can't be read, no ticket can be saved from then on.**

- Input: save 1,300 tickets like the first example, which is a little over half of the room. Cut the last five characters off the saved text, and reload. Write a ticket. (I damaged the text by hand, and found no way to make this version do it.)
- Right answer: it's saved as No. 1. README.md says that "the next save starts afresh", and the page says that writing a ticket "would set them aside, and start again at No. 1". With 1,100 tickets it does.
- What it did: it warned that the ticket wasn't saved, and said to reload and "remove some old tickets to make room". After the reload the list was empty, so there were none to remove, and filing it again failed in the same way. The old text was unharmed, but the page has no way out.

### For the owner to decide

Each of these follows README.md's rules. I tried them, and each could hurt someone.

- **The page tells the clerk to pin leather before the tailor has seen it.** A leather jacket with the waist 1" too loose is "Ask the tailor", but has pins on its diagram and says "Pin inside, through both layers". Nothing warns that the holes will stay, though that's the page's own reason for never letting leather out.
- **The tailor's no can come with an offer that the tailor never made.** Take a silk jacket with working buttonholes and sleeves 1" too long. The tailor says no, with "Cloth is too worn to touch". The ticket says "it may go part of the way", and offers 1/2". Settling for that is a yes at $38.00. The counter says that the tailor's answer no longer stands, and the update drops the remark.
- **An answer during a revision makes two tickets for one garment, even in one tab.** Choose Revise, open the same ticket from the list, say no to one complaint, and then update it. The page warns, but ticket 1 has only the tailor's no, and ticket 2 has only the clerk's correction.
- **The price depends on which folds are measured first.** An unlined jacket's waist, out 1", is a yes at "Total $33.00" once both sides are measured at 1". Measuring the center back too makes it $23.00. The answer doesn't say that measuring more could lower it.
