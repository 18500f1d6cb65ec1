# Reviews

## 8 January 2027, after "Give one sailing its own cutoff"

I read the rules and the screens, and drove the built page in Chromium. I tried dates, hours and amounts typed oddly and in three languages, notices that outlive later edits, Undo around a cutoff, full storage, and copies that were cut short, overweight, mixed or had a package twice. With 1,500 shipments and 7,500 packages, and with 400 and 20,000, no screen or save that I timed took over 3 s. I found no way to overload a container, mix its cargo or rebook a departed leg, and nothing wrong with a sailing's own cutoff.

Each case below starts from the sample on Monday 1 March 2027 at 09:00.

### Bugs

**1. A customer gets no draft when a second promise is lost, if their last notice had no date.**

- Edit S-1005 to be ready on 20 March. S-1004 shares its container, so Van Oord Tea has a draft: promised for 8 April, "We don't have a new date yet". Mark it as sent.
- Add a sailing from Shanghai on 25 March to Rotterdam on 25 April, and promise S-1004 for 30 April. It's now "At risk", for 25 April at best.
- Cancel that sailing. The preview shows S-1004 as "Promise lost". Save.

Van Oord Tea should have a draft, since they've never heard that 30 April is lost. SPEC.md asks for "a notice for each customer whose promised date is lost", and README.md says the same. Disruptions has drafts for Nordlys Hem and Delft Lighting only.

It also happens as time passes. Make S-1010 ready on 20 March, mark its notice as sent, and promise it for 30 April. On 1 May it's "Promise lost", and Brabant Toys has no draft.

**2. A notice keeps a promised date that has since been changed, with no warning.**

- In Disruptions, press Copy on Nordlys Hem's notice. Edit S-1001 to be promised for 30 March, and go back.

The notice should give 30 March, or be held as out of date: README.md says "If a date moves in between … it has to be drafted again". It still says "was promised for 3 April 2027", has no warning, and "Mark as sent" records that text.

**3. Removing another customer's shipment blocks an edited notice, and the way on loses the edits.**

- Change S-1012's customer to Bondi Roasters, and slip Red River 61S by 3 days. Type something into Bondi Roasters' notice, which is about S-1007 and S-1012.
- Remove S-1004, which is Van Oord Tea's and on another route. Go back to Disruptions.

The notice should still be ready to mark as sent, since none of its dates has moved or become firm. The page says "The dates have changed since you edited, copied or opened this", and disables "Mark as sent". "Draft it again" throws the typed words away, and gives the same two paragraphs with the same dates, in the other order.

### For the owner to decide

I saw each of these. They look deliberate, or README.md names them, but they could hurt a user.

- **A ship that leaves early can't be recorded until its planned time.** On 4 March, Jade Meridian 208S can't be given a departure of 3 March, or be confirmed, since a container is booked on it. It still shows as Open. The same refusal stops a ship that was canceled by mistake from being put back once its time has passed.
- **A container can't be marked aboard a ship that it was rebooked from after the ship left.** On 5 March, rebook TERU 481220-6, and then learn that Atlas Crown 31W took it after all. Confirming that ship offers no mark, and nor does the container's screen. Once Undo is out of reach, it stays "Left without it".
- **Unassigned cargo can lose its only sailing without a notice.** Make S-1010 ready on 20 March and promised for 30 April, add the sailing from bug 1, and cancel it. The preview says "0 promises lost", and it's "To place" with no date until 1 May, since no sailing in the register reaches Rotterdam after the 30th.
- **Undo ends at any booked cutoff, and takes Redo with it.** Start empty a minute before Jade Meridian 208S closes, and two minutes later the register can't be had back. After undoing two later changes, one more Undo that's refused in this way also ends the chance to redo them.
- **A notice that went out can't be recorded once its news changes.** Copy Nordlys Hem's notice and send it, and give Atlas Crown 31W 6 hours before marking it. The draft goes, and they're never told that S-1001 is back on time.
- **Names and numbers that look alike count as different.** "nordlys hem" with two spaces gets a draft apart from Nordlys Hem's. TERU 481220-6, pasted with a no-break space or an en dash, is accepted as a second container.

## 8 January 2027, a second look at the same code

I read the code again, and drove the built page in Chromium where the review above didn't go. These all held: double clicks and held keys, typing dates key by key, years past 9999, another time zone, a jump between two ships with the same dates, and the saved registers and copies of three earlier versions. So did 4,200 random clicks and entries in two tabs while weeks passed. I also tried registers that are large in other ways, and those gave both bugs. I found no new wrong answer from the rules, and didn't try bugs 1 to 3 again.

### Bugs

Both use a generated register of a year's work, on 1 March 2027. It has the sample's ports and incompatible cargo, and weekly sailings on the sample's six routes from 360 days back to 90 ahead, which makes 390. There are 300 containers of 40 ft from Shanghai to Rotterdam, each booked on a direct ship. They hold 1,500 shipments of 5 general packages, which fill each to 55 m³. Ten more such shipments are unassigned. It opens in 2 s, and its overview in 1 s.

**4. A shipment with many unassigned packages freezes the page, and does so again every minute.**

- Have 40 of the containers still open, and the rest sailed. Add a shipment on that route with 1,000 cartons of 15 kg and 0.1 m³, which is a container and a half. Open it.

"Where it fits" should come in a second or two, as it does for a shipment of 5 packages (0.5 s). It's the list that SPEC.md asks for, and the only place to load cargo. It took about a minute to come, and was right ("Load 127 of 1000"). With nothing touched, the page then froze for 62, 56 and 65 s in the next three minutes, so it could hardly be used at all. Ticking a package and unticking it took 111 s.

With only 10 open containers, it freezes for 17 s of every minute. With 40 and only 300 cartons, it takes 17 s to open.

**5. With a large timetable and much unassigned cargo, each step of a sailing's slider takes 20 s.**

- Make the sailings daily, which gives 2,700, and have 200 unassigned shipments. Open a coming sailing from Shanghai to Rotterdam, and slip it by 2 days.

The preview should follow within a second or two, so that a few delays can be compared. The register took 10 s to open, the sailing 20 s, and the one step 22 s. The page then froze for 32 s at the next minute, with nothing touched. A step takes 4.6 s with 30 unassigned shipments, and 2.3 s with 200 and weekly sailings. Fewer users will meet this than bug 4.

### For the owner to decide

I saw each of these, starting from the sample on Monday 1 March 2027 at 09:00.

- **A workable chain can't be booked unless it's the fastest from its first ship.** If Atlas Regent 47W is full, KELU 207745-1 can't be put on Jade Meridian 208S and then Northern Fulmar 22W. That's never offered, and legs can't be picked by hand. Until its first ship leaves, the way round is to cancel Atlas Regent 47W for everyone, rebook, and put it back. README.md doesn't name this limit.
- **A further delay can be drafted as good news.** Rebook TERU 481220-6 on Northern Petrel 09W, and mark Nordlys Hem's notice of 6 April as sent. Promise S-1001 for 10 April, and then slip Skagen 403N by 3 days. Their draft says "We're glad to tell you that it is back on time. Its arrival date is 9 April", which is three days later than they last heard.
- **Loading one customer's cargo can lose another's promise, with no warning.** Load S-1010 into a new, unbooked container, and make S-1011 ready on 10 March. That container is listed first for S-1011, with nothing against it. Loading it takes S-1010 from 6 April to 13 April at best, and "Promise lost".
- **Backspace in Setup lifts safety rules without asking.** Type "ox" in Food's list of incompatible cargo, and press Backspace four times. Food may now go with toxic and with flammable cargo, and the toast only names flammable. Holding the key down does no harm.
- **A container that has arrived can't be used again without removing its shipments.** On 1 June, TERU 530718-2 can't be removed or given other ports, and its number can't be entered for a new trip. Removing it says "That would change cargo in a container whose cutoff has passed", and doesn't say to remove the delivered shipments first.
- **A wrong year hardly shows.** Promise S-1001 for 3 April 2028. Its screen has "Promised Mon 3 Apr" beside "Expected Tue 6 Apr at best", and Nordlys Hem's draft goes.
- **Unsaved work can go without a question in two more ways.** Escape closes a filled-in form. And if another tab saves new dates for a sailing, the slip and cutoff being previewed in this one vanish, with no message.
