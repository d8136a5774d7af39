# Reviews

## 2027-01-09, at e9973ef

I read the code, and flew the built page in Chromium, in real time and with real tabs and keys. Three
of the four bugs lose a kept flight, with no warning.

### Bugs, worst first

**1. The browser's Back button throws away the kept flight.** It takes only one tab.
- Input: open `?night=42`, cast off, and don't pause. In the same tab, go to
  `?night=42&winds=steady`, which is the link that the page copies. It returns to the flight. Go on,
  ask for 545 m, and pause at 21:13. Press Back, and then reload.
- Right: 21:13 at 545 m, paused, both after Back and after the reload. The README says that opening
  the page on that night returns to the kept flight, and that one that's aloft returns paused.
- Seen: Back shows the flight of 21:00, already flying, and the reload gives 21:00 at 113 m. The
  flight to 21:13 is gone, though she gave no order after Back. Starting from `/` does the same.
  Leaving for another night's welcome screen and pressing Back also returns unpaused.

**2. Looking around in a paused tab replaces the flight that she last flew on with.**
- Input: cast off on `?night=42` in window A, and open the same address in window B. Fly A to 21:20,
  and pause it. In B ask for 545 m, go on to 21:10, and pause. Drag A's view by ten pixels, leaving
  it paused. Reload B.
- Right: B's flight, 21:10 at 545 m. The README says "what's kept is the one that you last flew on
  with".
- Seen: A's flight, 21:20 at 240 m. B's had been kept until the drag, and is now gone.

**3. A log isn't kept if the same flight is still flying in another window.**
- Input: cast off on `?night=42` in window A, press Valley air, and let it fly in view. Open the same
  address in window B. Three seconds later, go on in B, and press Land. When the log shows, close A
  and reload B.
- Right: the log. The README says that once either lands, "That log then stays."
- Seen: A's flight, aloft at 21:01. The log is gone. Nights 43 and 44 did the same.

**4. Rise is ignored while Sink is still held.**
- Input: on `?night=42`, level off at 435 m. Hold ↓, and a second later hold ↑ as well, for four
  seconds.
- Right: she rises, since the README says "Your latest order stands". The other way round, holding ↑
  and then ↓, the later key does win.
- Seen: she goes on sinking at full speed, from 418 m to 315 m.

### For the owner to decide

The README allows each of these, but each could hurt a user.

1. **Should the star say when no charted wind will do?** It goes to the valley air, as "best for" her
   goal, even if that leads away or can't be reached. On `?night=42`, cast off, touch nothing until
   21:10, and then press the starred line. The hills keep her in the Hilltop breeze, and by 21:30
   Kingsstow Stones has gone from 2.9 km off to 5.7, with the star still there. Just after casting
   off it's on the valley air too, where the ticket's "best of five" is the uncharted High drift, 18°
   off.
2. **Should a line in doubt be starred with its old degrees?** On `?night=7&winds=turning`, ask for
   655 m at once. At 21:15 the Middle drift has the star, a "?" and "4° off" for Brambleby Ferry. It
   really blows 109° off.
3. **Should a sight that's already in her log become her goal?** Choosing one is also a way to look
   back at it, and the choice then never ends by itself. On night 42's trial flight, choose Kingsstow
   Stones at 21:20. At 21:56, with 6 of 6 seen, the star is still for it, and not for home.
4. **Should a hidden tab fly on as soon as it shows?** Cast off, open the same address in a new tab,
   fly that to 21:10, pause and close it. The first tab comes into view, flies on from 21:00, and
   replaces the kept flight before she has touched anything.
5. **Should a tab say that its flight is no longer kept?** Cast off on night 42, and then on night 7
   in another window. The first gives no notice, as it would with storage full, and a reload loses
   it.

### Tried, with nothing wrong

- Random orders, goals and turns on nights 7, 68, 4086 and 9999. At 180 moments there was one star,
  and it agreed with the arrows. At 81 her drift agreed with her line, and 20 paused reloads changed
  nothing.
- A flight in turning winds until 00:03, looking around nearly all the way, and its log. Reloading
  either took under three seconds.
- Random heights on 59 nights, away from the page. Every landing ended within 426 seconds of her
  clock, she kept 22 m above the ground, and the valley air took her home from all of 117 places.
- Nights 1 to 149 in both winds, which each have from four to seven suggestions.
- Thirteen odd or extreme addresses, three time zones, blocked storage, "Another night" six times
  over, and keys while the help is open.
- Sixteen windows, from 320 by 568 to 1920 by 1080. The only overlap is 8 px between the boxes of the
  round map and the buttons, at 768 by 1024.

Not tried: another browser, touch, a screen reader or the sound.
