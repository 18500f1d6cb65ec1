# Reviews

## 8 January 2027, after "Give one sailing its own cutoff"

I read the rules and the screens, and drove the built page in Chromium. I tried dates, hours and amounts typed oddly and in three languages, notices that outlive later edits, Undo around a cutoff, full storage, and copies that were cut short, overweight, mixed or had a package twice. With 1,500 shipments and 7,500 packages, and with 400 and 20,000, no screen or save that I timed took over 3 s. I found no way to overload a container, mix its cargo or rebook a departed leg, and nothing wrong with a sailing's own cutoff.

Each case below starts from the sample on Monday 1 March 2027 at 09:00.

### Bugs

**1. A customer gets no draft when a second promise is lost, if their last notice had no date.**

- Edit S-1005 to be ready on 20 March. S-1004 shares its container, so Van Oord Tea has a draft: promised for 8 April, "We don't have a new date yet". Mark it as sent.
- Add a sailing from Shanghai on 25 March to Rotterdam on 25 April, and promise S-1004 for 30 April. It's now "At risk", for 25 April at best.
- Cancel that sailing. The preview shows S-1004 as "Promise lost". Save.

Van Oord Tea should have a draft, since they've never heard that 30 April is lost. SPEC.md asks for "a notice for each customer whose promised date is lost", and README.md says the same. Disruptions has drafts for Nordlys Hem and Delft Lighting only.

It also happens as time passes. Make S-1010 ready on 20 March, mark its notice as sent, and promise it for 30 April. On 1 May it's "Promise lost", and Brabant Toys has no draft.

**2. A notice keeps a promised date that has since been changed, with no warning.**

- In Disruptions, press Copy on Nordlys Hem's notice. Edit S-1001 to be promised for 30 March, and go back.

The notice should give 30 March, or be held as out of date: README.md says "If a date moves in between … it has to be drafted again". It still says "was promised for 3 April 2027", has no warning, and "Mark as sent" records that text.

**3. Removing another customer's shipment blocks an edited notice, and the way on loses the edits.**

- Change S-1012's customer to Bondi Roasters, and slip Red River 61S by 3 days. Type something into Bondi Roasters' notice, which is about S-1007 and S-1012.
- Remove S-1004, which is Van Oord Tea's and on another route. Go back to Disruptions.

The notice should still be ready to mark as sent, since none of its dates has moved or become firm. The page says "The dates have changed since you edited, copied or opened this", and disables "Mark as sent". "Draft it again" throws the typed words away, and gives the same two paragraphs with the same dates, in the other order.

### For the owner to decide

I saw each of these. They look deliberate, or README.md names them, but they could hurt a user.

- **A ship that leaves early can't be recorded until its planned time.** On 4 March, Jade Meridian 208S can't be given a departure of 3 March, or be confirmed, since a container is booked on it. It still shows as Open. The same refusal stops a ship that was canceled by mistake from being put back once its time has passed.
- **A container can't be marked aboard a ship that it was rebooked from after the ship left.** On 5 March, rebook TERU 481220-6, and then learn that Atlas Crown 31W took it after all. Confirming that ship offers no mark, and nor does the container's screen. Once Undo is out of reach, it stays "Left without it".
- **Unassigned cargo can lose its only sailing without a notice.** Make S-1010 ready on 20 March and promised for 30 April, add the sailing from bug 1, and cancel it. The preview says "0 promises lost", and it's "To place" with no date until 1 May, since no sailing in the register reaches Rotterdam after the 30th.
- **Undo ends at any booked cutoff, and takes Redo with it.** Start empty a minute before Jade Meridian 208S closes, and two minutes later the register can't be had back. After undoing two later changes, one more Undo that's refused in this way also ends the chance to redo them.
- **A notice that went out can't be recorded once its news changes.** Copy Nordlys Hem's notice and send it, and give Atlas Crown 31W 6 hours before marking it. The draft goes, and they're never told that S-1001 is back on time.
- **Names and numbers that look alike count as different.** "nordlys hem" with two spaces gets a draft apart from Nordlys Hem's. TERU 481220-6, pasted with a no-break space or an en dash, is accepted as a second container.
