# Notes

## Open questions about the spec
None.

## Rules that must always hold
1. If I'm shown a contact, each end can transmit what the other receives, with any tone that's needed in FM. A tone never costs me a contact in another mode.
2. A range test in one direction never counts for the other.
3. Nobody that I could raise, directly or through others, is left off my list or shown as lost. Everyone that I'd lose is shown as cut off, or as off the air if they are.
4. Every step of a relay chain is a contact, and no chain could use fewer people.
5. Nothing that I'm shown as working depends on anything that's off the air, or in a blackout on a radio or a repeater without a battery.
6. A row that can't be understood is reported with its file and line, and is never skipped or guessed at.
7. Every impossible test, and every FM test between two people on a listed repeater's frequency, has a warning of that which I can read. No other test has that warning.
8. A row's stranded people are exactly those who are stranded when I take it off.
9. A chain that's said to work in a blackout does, on the very settings shown. One that's said to need mains power has a step that a blackout would break.
10. Typing a row's whole call sign or station name and pressing Enter acts on that row.
11. A CUT OFF row blames a broken step from me, or from someone I can raise, to someone I can't.

## Other rules that a user would notice
Contacts and chains:
- A contact's two directions may be on different frequencies or repeaters, but a scanner never makes one. Someone who relays may use a different radio for each step.
- A pass proves only its own frequency, mode and two radios, and doesn't override the equipment list. It never expires. On the same day as a failure, or with either date missing, the failure wins.
- Repeaters are FM and aren't linked, so only people relay between them. A contact through one is direct. A repeater doesn't pass the sender's tone on, so a radio that needs a tone hears it only if it sends that tone.
- Of several ways to talk, the first is on one channel for both directions, then survives a blackout, then needs no repeater. A direct contact shows ways on two channels only if there's no other.
- A chain that lasts has a blackout's settings even if those take two channels. Any other has the first way to talk at each step. Neither a direct contact nor the usual chain to someone who's cut off gets a line on whether it lasts.
- In a blackout, or if no shortest chain lasts, the one that's shown has the last relay who's earliest in radios.csv, and so on back to the start.

Reasons and warnings:
- The reasons for no direct contact cover each channel that was tested between the two radios, and each repeater that both were tested with, in either direction.
- A channel's reason names a missing frequency before a missing mode. A warning names the first that's lacking of the sender's mode, the sender's frequency, the listener's mode and the listener's frequency.
- Being off the air or having no battery is blamed only for a channel that would otherwise work. If a station is both, the reason is that it's off the air. On mains power, no reason blames a blackout.
- Tones, batteries and what's off the air play no part in warnings. Tomorrow is reckoned by UTC.
- A test's warnings come in this order: its date, that it's impossible, and that it's on a repeater's frequency. The last names the first such repeater in repeaters.csv.
- The roster shows the first warning, and counts the rest. The page of warnings only scrolls, goes back or quits, so Esc finds the roster as it was left.

The files:
- Call signs and the names of radios and repeaters match in any case. A repeater can't share its name with a call sign, and a call sign can't have two names.
- A frequency or a CTCSS tone has just digits and a point, so a repeater's input can't be given as `+0.6`.
- A cell of several lines that begins with a comma or a line break is reported even in a row that's otherwise blank, and in place of a wrong number of cells or a missing heading.
- If a file isn't UTF-8, its bad lines are reported before any other mistake. Reading a file stops where it isn't CSV, as at a quote that isn't closed. Mistakes in tests.csv are reported once the other two files have none.

Lists:
- Groups are numbered from the largest. Of two groups that are as large, the one with the member who's earliest in radios.csv is numbered first, and is the one that remains when others are stranded. If no group would remain, all its members who stay on the air are stranded.
- Those who are cut off are listed first, and those who are off the air last. Apart from those who are off, the roster then goes by how many people each loses, and a volunteer's list by the fewest relays. Ties go by call sign.
- The totals have *cut off* in a blackout or while anything is off, and *off the air* if they count anyone.
- Having no battery in a blackout isn't being off the air. Someone who is off the air doesn't count as cut off, out of reach or having no contacts. If they're usually out of my reach, they're in my total of those off the air, but are only listed after `o`.
- The rows of the page of stations go by most stranded and then by name, in any case, with those that are off last. → doesn't switch a row. Leaving the page finds the roster's cursor on the same person.
- A search matches a row's own name or its volunteer's, and not those that it strands. As I type, the cursor goes to the row with just that call sign or station name. Failing that, it stays on its row if that still matches, or else goes to the first, and then takes a volunteer's row in place of their radio's if both match. It doesn't move while the search is empty.

The terminal:
- The lists need a terminal of 60 by 9. The radios below the roster get up to eight lines, and give way to it on a short terminal. So does a long warning above it, which is whole on the page of warnings.
- With 200 volunteers, who have two radios each and share three repeaters, every key answers within a second. Repeaters that no test names are still listed and switched like any other.
- The program exits with 0 after `q`, 130 after Ctrl-C, 1 for a bad file or no terminal, and 2 for a bad command line.
