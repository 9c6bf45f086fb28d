# Reviews

## 2027-01-09, after "The last bag comes along"

**No bug found.**

### What I tried

- In Chromium: desktop and phone sizes, 150 random steps, N twice and late, slow motion, the help
  during a wait, a drag that outlasts leaving the car, a full hand and the 14th bag. I also tried the
  record after a reload, after another tab's write, and with storage full or unreadable.
- 2,500 random packings of up to three light bags and then W, and 816 orders given just after Walk
  or Run. The hand left with just what was packed every time.
- 400 overfilled bags, none of which held the hand for more than five seconds after the last drop.
  2,500 groceries dropped or thrown from the dock. G and then W, for each kind, across its reach.
- 500 random trips with keys, drags and throws. None panicked, stuck at the car, lost a grocery or
  tore the strand across a bag's mouth. 180 shorter ones passed the tests' own geometry at each tick.
- Each ready-made load at rest, walking, running and passing, and a bag swung back onto the rack.
- I didn't listen to the sound, or try another browser.

### For the owner to decide

Each follows README.md, or falls where it's silent, but could cost a player a trip. All start
empty-handed, and the likeliest comes first.

1. **A last bag that breaks on its way up doesn't stop the hand.** Type E, E, C, W. Both handles
   snap, the hand walks off, and the receipt has 0.0 kg and 3 left behind. B, E, W tears a hole in a
   bag of 5.2 kg. The ticket says that the bag "keeps its groceries and its wear", and README.md
   takes that to mean only the moment of hooking. Should the hand stay if the bag is lost?
2. **A full hand leaves the last bag, and says so only when it's too late.** Hook two bags on every
   finger, and type E, W. "No finger had room for the last bag." comes less than a second later,
   once the car has been left. Until then there's only the advice "You're out of fingers." Should
   Walk refuse?
3. **The hand doesn't wait for a grocery that you've lifted out of the open bag.** Type C, lift the
   can with the pointer, and press W while you hold it over the bag. The hand leaves with no
   warning, the bag takes nothing more, and the can is left behind. It does wait for one from the
   dock.
4. **After Stop, packing at the car is timed.** Press W, and W again 0.2 seconds later. Type C, wait
   30 seconds, and press W. The hand never left the car, but the receipt has 46.8 s, where C, W has
   16.7 s.
5. **The last bag doesn't wait for an orange that bounces in off the ground.** Type O, O, let another
   go 65 cm up and 20 cm uphill of the bag's middle, and press W. It would have bounced in, but the
   bag has gone. That was 5 of 891 oranges let fall around the rack, and none of 891 cans.

### What's called proved

In a copy, I made three slips, and all 231 claims were still proved. The program has none of them.

- While an order waits, Walk hooks the open bag on the pinky, even if it's empty.
- A G that has waited its turn takes the first grocery to the first bag, wherever they are.
- The roll is said to have run out while the 14th bag is still open.
