# Reviews

## 2027-01-09, a second look at the focus, touch, sound and the path

### Bugs

1. **An arrow key can throw away a trip, after a look at the list of loads.** Click the list, and
   close it with Escape. Type E, 4, W, and let the hand leave the car. Press `?`, close the help
   with Escape, and press the right arrow.
   - It should swing the hand. README.md says that the arrows only choose a load while the list is
     open, or if you reached it with the keyboard, and here it's closed and was clicked.
   - The load changes to "Oranges were on sale", and the hand is back at the car. The trip of
     14.3 kg is gone, with no warning and no way to get it back.
   - A visit to another tab does the same as the help. So does a receipt: click the list, press
     Escape and R, and click Shop again at the door. Type C, 4, W, and the down arrow then throws
     away that second trip. With none of these in between, the arrow leaves the trip alone.
2. **On a phone that's held sideways, the list of loads covers the hand.** Open the page on a touch
   screen of 780 by 360, and drag the middle of the palm, as the status line says to.
   - The hand should be in view, and follow the drag. README.md keeps the tools off the hand on a
     narrow screen, and they are off it at 704 by 360.
   - The list lies over most of the palm and takes the touch, so the hand doesn't move. A drag that
     starts on the bare picture isn't affected. The palm was covered at each width that I tried from
     706 to 800, and its middle was clear at 812. At 720 by 400, the counts also cover part of "The
     big shop".

### For the owner to decide

1. **End and Page Down also throw away a trip.** Click the list of loads, press Escape and W, and
   then End. The load becomes "Empty-handed" at once. Page Down gives "The big shop". README.md only
   speaks of letters and arrows. Should a closed list that was clicked take these keys?
2. **Packing stops while the hand is held by the rack.** Start empty-handed, hold the left arrow,
   and type C, 1, C, W. No new bag opens, so the second can isn't packed. Ten seconds later the line
   still says "Waiting at the car to finish packing.", with no hint that letting go will end it.
3. **A finger refuses a bag whose first grocery is still dropping in.** Drag a can from the dock
   into the empty open bag, and press 1 within a third of a second. The press is refused as if the
   bag were empty, and the can stays on the rack. C, 1 waits for its can, and so does Walk.
4. **A receipt can be lost unread.** Click Jiggle, after which Space jiggles. Press Space just after
   reaching the door, and it presses Shop again. The record is kept.

The first question of the review below also arises well under the 5 kg that the advice warns of.
B, O, O, M, W tears a hole in a bag of 3.9 kg, and the receipt has 2 left behind.

### What I tried

- The built site in Chromium, in real time. I tried the keys after a dialog, another tab, or a
  focused button that's disabled or removed, and with Caps Lock. I also tried two thumbs on the
  dock, a touch that outlasts leaving the car, a drag as the receipt appears, a double click on a
  bag's bars, and some twenty sizes of screen.
- The sound, by measuring its samples. A spill of the big shop didn't clip, and the page was silent
  0.27 seconds after Mute. Mute also works with storage full or blocked.
- By a real clock, two melons on the pinky slip at 7.0 seconds and fall at 10.0. The page keeps 60
  frames a second with 64 oranges in eight bags, and with 64 melons at the rack.
- Without the page: 192 passes at a walk, 99 spills gathered with G along the path and its steps,
  bags hooked by the pointer at each pace, the hand held low over the steps or off to one side while
  packing, and each ready-made load left hanging for five minutes.
- All 227 ways to pack up to four groceries and 4.7 kg, each followed by W. The hand always got
  home. Ten lost something, and each of those had a box.
- I didn't try a real phone or another browser, listen to the sound, or check what's called proved.

## 2027-01-09, after "The last bag comes along"

**No bug found.**

### What I tried

- In Chromium: desktop and phone sizes, 150 random steps, N twice and late, slow motion, the help
  during a wait, a drag that outlasts leaving the car, a full hand and the 14th bag. I also tried the
  record after a reload, after another tab's write, and with storage full or unreadable.
- 2,500 random packings of up to three light bags and then W, and 816 orders given just after Walk
  or Run. The hand left with just what was packed every time.
- 400 overfilled bags, none of which held the hand for more than five seconds after the last drop.
  2,500 groceries dropped or thrown from the dock. G and then W, for each kind, across its reach.
- 500 random trips with keys, drags and throws. None panicked, stuck at the car, lost a grocery or
  tore the strand across a bag's mouth. 180 shorter ones passed the tests' own geometry at each tick.
- Each ready-made load at rest, walking, running and passing, and a bag swung back onto the rack.
- I didn't listen to the sound, or try another browser.

### For the owner to decide

Each follows README.md, or falls where it's silent, but could cost a player a trip. All start
empty-handed, and the likeliest comes first.

1. **A last bag that breaks on its way up doesn't stop the hand.** Type E, E, C, W. Both handles
   snap, the hand walks off, and the receipt has 0.0 kg and 3 left behind. B, E, W tears a hole in a
   bag of 5.2 kg. The ticket says that the bag "keeps its groceries and its wear", and README.md
   takes that to mean only the moment of hooking. Should the hand stay if the bag is lost?
2. **A full hand leaves the last bag, and says so only when it's too late.** Hook two bags on every
   finger, and type E, W. "No finger had room for the last bag." comes less than a second later,
   once the car has been left. Until then there's only the advice "You're out of fingers." Should
   Walk refuse?
3. **The hand doesn't wait for a grocery that you've lifted out of the open bag.** Type C, lift the
   can with the pointer, and press W while you hold it over the bag. The hand leaves with no
   warning, the bag takes nothing more, and the can is left behind. It does wait for one from the
   dock.
4. **After Stop, packing at the car is timed.** Press W, and W again 0.2 seconds later. Type C, wait
   30 seconds, and press W. The hand never left the car, but the receipt has 46.8 s, where C, W has
   16.7 s.
5. **The last bag doesn't wait for an orange that bounces in off the ground.** Type O, O, let another
   go 65 cm up and 20 cm uphill of the bag's middle, and press W. It would have bounced in, but the
   bag has gone. That was 5 of 891 oranges let fall around the rack, and none of 891 cans.

### What's called proved

In a copy, I made three slips, and all 231 claims were still proved. The program has none of them.

- While an order waits, Walk hooks the open bag on the pinky, even if it's empty.
- A G that has waited its turn takes the first grocery to the first bag, wherever they are.
- The roll is said to have run out while the 14th bag is still open.
