# Reviews

## 2027-01-09, at e9973ef

I read the code, and flew the built page in Chromium, in real time and with real tabs and keys. Three
of the four bugs lose a kept flight, with no warning.

### Bugs, worst first

**1. The browser's Back button throws away the kept flight.** It takes only one tab.
- Input: open `?night=42`, cast off, and don't pause. In the same tab, go to
  `?night=42&winds=steady`, which is the link that the page copies. It returns to the flight. Go on,
  ask for 545 m, and pause at 21:13. Press Back, and then reload.
- Right: 21:13 at 545 m, paused, both after Back and after the reload. The README says that opening
  the page on that night returns to the kept flight, and that one that's aloft returns paused.
- Seen: Back shows the flight of 21:00, already flying, and the reload gives 21:00 at 113 m. The
  flight to 21:13 is gone, though she gave no order after Back. Starting from `/` does the same.
  Leaving for another night's welcome screen and pressing Back also returns unpaused.

**2. Looking around in a paused tab replaces the flight that she last flew on with.**
- Input: cast off on `?night=42` in window A, and open the same address in window B. Fly A to 21:20,
  and pause it. In B ask for 545 m, go on to 21:10, and pause. Drag A's view by ten pixels, leaving
  it paused. Reload B.
- Right: B's flight, 21:10 at 545 m. The README says "what's kept is the one that you last flew on
  with".
- Seen: A's flight, 21:20 at 240 m. B's had been kept until the drag, and is now gone.

**3. A log isn't kept if the same flight is still flying in another window.**
- Input: cast off on `?night=42` in window A, press Valley air, and let it fly in view. Open the same
  address in window B. Three seconds later, go on in B, and press Land. When the log shows, close A
  and reload B.
- Right: the log. The README says that once either lands, "That log then stays."
- Seen: A's flight, aloft at 21:01. The log is gone. Nights 43 and 44 did the same.

**4. Rise is ignored while Sink is still held.**
- Input: on `?night=42`, level off at 435 m. Hold ↓, and a second later hold ↑ as well, for four
  seconds.
- Right: she rises, since the README says "Your latest order stands". The other way round, holding ↑
  and then ↓, the later key does win.
- Seen: she goes on sinking at full speed, from 418 m to 315 m.

### For the owner to decide

The README allows each of these, but each could hurt a user.

1. **Should the star say when no charted wind will do?** It goes to the valley air, as "best for" her
   goal, even if that leads away or can't be reached. On `?night=42`, cast off, touch nothing until
   21:10, and then press the starred line. The hills keep her in the Hilltop breeze, and by 21:30
   Kingsstow Stones has gone from 2.9 km off to 5.7, with the star still there. Just after casting
   off it's on the valley air too, where the ticket's "best of five" is the uncharted High drift, 18°
   off.
2. **Should a line in doubt be starred with its old degrees?** On `?night=7&winds=turning`, ask for
   655 m at once. At 21:15 the Middle drift has the star, a "?" and "4° off" for Brambleby Ferry. It
   really blows 109° off.
3. **Should a sight that's already in her log become her goal?** Choosing one is also a way to look
   back at it, and the choice then never ends by itself. On night 42's trial flight, choose Kingsstow
   Stones at 21:20. At 21:56, with 6 of 6 seen, the star is still for it, and not for home.
4. **Should a hidden tab fly on as soon as it shows?** Cast off, open the same address in a new tab,
   fly that to 21:10, pause and close it. The first tab comes into view, flies on from 21:00, and
   replaces the kept flight before she has touched anything.
5. **Should a tab say that its flight is no longer kept?** Cast off on night 42, and then on night 7
   in another window. The first gives no notice, as it would with storage full, and a reload loses
   it.

### Tried, with nothing wrong

- Random orders, goals and turns on nights 7, 68, 4086 and 9999. At 180 moments there was one star,
  and it agreed with the arrows. At 81 her drift agreed with her line, and 20 paused reloads changed
  nothing.
- A flight in turning winds until 00:03, looking around nearly all the way, and its log. Reloading
  either took under three seconds.
- Random heights on 59 nights, away from the page. Every landing ended within 426 seconds of her
  clock, she kept 22 m above the ground, and the valley air took her home from all of 117 places.
- Nights 1 to 149 in both winds, which each have from four to seven suggestions.
- Thirteen odd or extreme addresses, three time zones, blocked storage, "Another night" six times
  over, and keys while the help is open.
- Sixteen windows, from 320 by 568 to 1920 by 1080. The only overlap is 8 px between the boxes of the
  round map and the buttons, at 768 by 1024.

Not tried: another browser, touch, a screen reader or the sound.

## 2027-01-09, at c7ad96f

I looked where the review above didn't: touch, the keyboard alone, the height slider, the sound, the
log, short windows and the browser's own settings. It was all in Chromium, with touch and settings
emulated. I found five bugs, none of which loses a kept flight. The code hasn't changed, so the four
above still stand, and the numbers go on from theirs.

### Bugs, worst first

**5. On a touch screen, Land is ignored while another finger is down.**
- Input: on `?night=42` at 390 by 800, cast off, and level off at 240 m. Hold Rise with one thumb,
  tap Land with the other, and lift the first four seconds later.
- Right: she lands. The README says "Choosing Land, a layer or a height lets go of Rise and Sink."
- Seen: she climbs to 397 m, and stays there. Tapping Valley air or Pause does nothing either. Nor
  does Land while a finger is on Sink, or is just resting on the view. It works by itself.

**6. On a phone that's on its side, the choice of winds can be out of reach.**
- Input: cast off on `?night=314&winds=turning`, so that a flight is kept. Open `?night=1` at 667 by
  331, which is a 667 by 375 phone less a browser's bar.
- Right: she can choose. The README says "The welcome screen offers steady winds and turning winds".
- Seen: both buttons are wholly above the top of the window, and a swipe doesn't bring them down. So
  they are at 568 by 320. At 640 by 280, only 9 px of Cast off are left too. With no kept flight,
  the buttons are in view at all three sizes.

**7. Choosing the lowest height doesn't call off a landing.**
- Input: on `?night=42`, cast off, and press Land at about 85 m. Click 40 m, at the foot of the
  chart's slider, or press Home on the slider.
- Right: she stays up, as low as she can. The README says "Your latest order stands", and "You can
  change your mind until you touch down".
- Seen: the pilot still says "Coming in to land", and the flight ends.

**8. With large text, the chart's lines are cut off and run into each other.**
- Input: set the browser's font size to 24 px, which is "Very large". At 1280 by 720, ride the trial
  flight on `?night=314&winds=turning`, and pause at 21:25.
- Right: the chart can be read. The ticket's case 6 asks, of smaller windows than this, that "no
  line's words are cut off or run into another's".
- Seen: the top of the star and of "Moon road" and the bottom of "28° off" are cut off. The names of
  the next three lines are each printed over the age of the line above. At 20 px the words fit.

**9. She stops rising while ↑ is still held.**
- Input: at 240 m on `?night=42`, hold ↑. A second later tap W, and hold ↑ for six seconds more.
- Right: she goes on rising, since the README says to "Hold ↑ or ↓ (or W or S)".
- Seen: she levels off at 296 m.

### For the owner to decide

Nothing rules these out, but each could hurt a user.

6. **Should the whole log print?** The next flight replaces it, so she may print it to keep it. The
   log of night 314's trial flight, in turning winds, prints as one page that ends among the
   sketches, with no map or wind chart.
7. **Should the log know that she landed at a sight?** The README says that a landing avoids only
   water. Ride the trial flight on `?night=29`, and press Land at 21:06:30. The sketch has her in the
   middle of the lit fair, above "Down in the dark country" and "A bump and a wet field".
8. **Should the other balloons wait for her?** They drift off while the welcome screen is open. On
   `?night=42`, casting off at once and holding → until 21:02 charts five winds. After two real
   minutes on the welcome screen, it charts three.
9. **Should the slider and Rise take the usual keys?** At 240 m, with the focus on the slider, End
   asks for 700 m, and ↑ then lowers that to 272 m. Holding Space on Rise does nothing until it's
   let go, and then gives 32 m.
10. **Should P, L, F and M work on a Russian keyboard?** None of those keys does, though W's does.
11. **Should signposts keep clear of each other?** At bug 8's moment, with ordinary text at 844 by
    390, signpost 4 is painted over the middle of "Heronwick Wedding", which is the name of sight 3.
12. **Should the page suit a light high-contrast theme?** With forced colors, at the same moment, her
    goal's row is pale orange on pale gray, and can hardly be read. The other rows are black on white.

### Tried, with nothing wrong

- Double taps or clicks on Cast off, Ride the trial flight, Fly this night again and Another night,
  in eight windows. None gave a stray order or replaced a log.
- The order of Tab, the keys after the help closes, Caps Lock, and scrolling the log by key.
- The sound's volumes and notes, which I measured and didn't hear. Two sights chimed once each. It's
  silent when paused, turned off or landed, and on coming back to a log.
- Night 314's log in turning winds: its sketches, figures and charts, and its tables 360 px wide in
  dark mode. The view at 3440 by 1000.
- "Another night" 120 times over, with no error, and no more memory in use than at the start.
- Away from the page, on steady nights 1 to 60: 24,912 landings, begun every ten seconds along the
  trial flights. All ended. Twenty brushed a brook for one second, and none touched the river.
- On the same nights, the valley air from about 1,000 places each. It always passed within 350 m of
  the launch field.

Not tried: another browser, a real phone or a screen reader.
