# Reviews

The bugs below have since been fixed. README.md has what the owner has settled.

## 2027-01-08, of commit 4ad08fb

I found one bug. Everything here was seen on the built page in Chromium, with the keyboard and the mouse.

### Bug: Ctrl+Z on the dye order erases a workshop's weight, and an overweight fan is marked ready

**Input.** Start from Firebird and the default numbers, on the Dye order.

1. Under Workshop, unfold Weights, type 2500 for the shell frame and press Enter. The fan weighs 5.17 kg, against a limit of 5.00, and isn't ready.
2. Fold Weights again.
3. Type 15 under Our count for violet ostrich of 60 cm, and press Enter. The order has 182 bundles.
4. Without leaving that field, press Ctrl+Z twice.

**The right answer.** The first press takes back the 15, and the second has nothing left to undo. The fan still weighs 5.17 kg and isn't ready. Ctrl+Z is the page's key for Undo, and README.md says that "no file, example or Undo changes" the workshop's materials. SPEC.md says that a design beyond the workshop's limit is never marked ready.

**What it did.** The first press took back the 15. The second erased the 2500, and the page said 4.07 kg and "Ready to make". The focus stayed in the count's field, the weight's field was out of sight, and nothing warned of the loss. The weight was still gone after a reload.

With Weights unfolded it's the same, except that the focus jumps to the weight. If no count has been typed, one press in an empty count's field is enough. In the same way, a weight limit that had been lowered to 4 kg went back to 5, and a stored count that had been changed from 500 to 20 became 2. The Undo button, and Ctrl+Z outside a field, left the workshop alone.

### For the owner to decide

- **Should a count that's too few be ordered?** This is README.md's open question. Type 5 for that violet line, and the page orders its own 11. The dye order says so, but the shopping list just has 26 bundles of ostrich at 60 cm, where someone who typed 5 would expect 20.
- **Should a count outlast a change of bundle size?** Type 15 there, and then change the bundle size from 50 to 500. The line orders 7,500 plumes where 528 are needed. The only sign is "page's: 2" under "ours: 15".
- **Should Earlier designs show what differs?** Two Firebirds that differ only in their counts have the same name and picture, and the question before a removal gives only the name. It would be easy to remove the wrong one for good.
- **Should a design be replaced if it can't be put aside?** With the browser's storage filled by hand, opening Amazon saved it over Firebird and its 15, but couldn't save Earlier designs. The page said "Your changes couldn't be saved on this device", and after a reload that Firebird was gone.

### What I tried, and found right

- **The three sheets,** against a model written apart from the page, on 90 random designs with stores, counts, bundle sizes and prices. All 2,503 lines of the dye order agreed with the assembly card, the Bundles figure and the shopping list. Totals were right to the centavo, up to R$ 10^17.
- **Typing counts:** the ticket's five mistakes and others, fast and slow, over a count and in a blank field, and while the store's column comes and goes. Also Undo and Redo, and two tabs.
- **Saved work:** the same file twice, files that were cut short or had impossible counts, a damaged design, damaged materials, and removing an earlier design with a yes and a no. A tab with the page from before counts refused to save and said so, and no count was lost.
- **Limits:** weight and pull just within and just beyond them, and an avenue that's too narrow.
- **Size:** filling the gaps of six nearly bare rings took about a second. Earlier designs opened in half a second with 30 designs, and in 5 seconds with 300.
- **The dye order** on a phone and a small laptop, and as a PDF on A5.

I didn't try another browser or a touch screen, and only read the code for the physics and the gaps.

## 2027-01-08, a second review, of commit 83b97bf

I looked where the review above didn't: touch, the editors, the pictures, the physics and the gaps. I found two more bugs, both on a phone. Everything here was seen on the built page in Chromium, with its emulation of a phone's screen and touch.

**The Ctrl+Z bug above is still there, and isn't only on the dye order.** Lower the weight limit to 4 kg, click in the design's name or in a price, and press Ctrl+Z once. The limit is 5 kg again, and Firebird, at 4.07 kg, is ready.

### Bug 1: scrolling with a finger that lands on a slider changes the design and its order

**Input.** Open Firebird on a touch screen of 390 by 844, and scroll until ring 1's sliders show. Put a finger near the right end of Center length's track, away from its knob, and swipe 200 pixels straight up to scroll on.

**The right answer.** The page scrolls, and the design stays as it was, with a center of 28 cm and 178 bundles. Nobody slid or tapped anything. The same swipe from a color or from a ring's remove button only scrolls.

**What it did.** The page scrolled, and the center became 34 cm. The order had 180 bundles and was still "Ready to make". There was no notice, and the slider ended up hidden behind the dancer. Undo brings the 28 back, but its button is off the screen. After a reload the 34 is there for good.

In the same way, Plumes went from 19 to 57, End length from 24 to 34 cm, Stripe width from 1 to 8, and Lean back from 8° to 28°. A plain slider does this in Chromium too, but here it's saved at once, and the sliders lie across the part of the screen that's used to scroll.

### Bug 2: a phone that's held sideways has no dancer, and no picture of the avenue

**Input.** Open the page on a touch screen of 844 by 390, and look at Dancer and at Avenue.

**The right answer.** Both pictures show, as they do when that phone is upright. SPEC.md says that "a rotating figure wears the result".

**What it did.** Both pictures were 0 pixels tall. The first screen has Pause and "Drag the dancer to turn her", but no dancer, and scrolling doesn't find her. The dye order is read through a slot 74 pixels tall. At 915 by 412 the dancer's picture is 33 pixels tall, and the avenue's is still 0. At 740 by 360 both show.

### For the owner to decide

- **Should the trimmings and the frame pull harder as the fan leans?** README.md names this gap, as "How hard each of those pulls". The fairy lights pull 174 g at 0° and at 30°, though they're drawn among the plumes. Give Flamingo lights, a lean of 30° and a pull limit of 3.75 kg, and it's ready at 3.60 kg. If all of the lights' weight were where the bulbs are drawn, it would pull about 3.92 kg.
- **Should painted plumes stay where they were put when a ring's count changes?** Paint the two end plumes of Moon queen's ring 1, allow gaps of 2 cm, and fill the gaps. They move from 140° to 87.5°, and the page only says "Added 12 plumes". A painted center plume also drops off the card while its ring's count is even.
- **Should turning symmetry on keep the left half's colors?** README.md says that it "mirrors the left half", but also that colors then run outward from the center. So Rainbow wave's left half is reversed: L16 of ring 2 goes from scarlet to lime, and L1 from lime to scarlet.
- **Should each page of the assembly card name its ring?** Print Moon queen on A4 with symmetry off. Page 3 has nine sockets, from R12 on, with no ring, feather or tip. That matters if pages go to different benches.

### What I tried, and found right

- **The load, the width and the gaps** of 120 random designs, against measurements of the drawn silhouette, by README.md's physics. Weight agreed to 12 g, pull to about 2%, and width to about a centimeter. The widest gap agreed too, except at the first ring's roots, where a quill is thinner than a pixel. The Load view's rows add up for six rings with every trimming.
- **Fill the gaps,** on 25 changed examples. Each ended with no gaps, and ready.
- **The editors:** Undo while a ring or a color is being moved, double clicks, every feather and back, and accents in a name. By touch, I painted, pinched, panned, moved a ring and used the menus.
- **Files:** twelve odd names, saved and opened again, and eleven odd files, up to 50 MB. Each file opened or was refused with a message.
- **A tab that was frozen, or reached by Back,** showed the limit and the design that another tab had saved meanwhile.
- **Size:** the avenue with 5,000 dancers opened in under a second. The script's memory went from 9 to 11 MB over 72 changes of view, with 366 plumes.

I didn't try a real phone, another browser or a screen reader.
