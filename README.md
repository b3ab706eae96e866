# Who Can Raise Whom

A full-screen terminal program for the coordinator of a volunteer radio network. It reads the volunteers' equipment, the repeater list and the range tests, and shows who can actually talk to whom: directly, through relays, in a blackout, and with stations off the air. It only reads its files.

    stet build
    tmp/main example

Press Enter on Ada, then `b`, and open Fay. Without the Bald Knob repeater, Ada needs two relays:

    KX1ADA → KX1BEN → KX1ELI → KX1FAY

    Step 1 of 3: 146.520 FM simplex
      Who     Transmit  Send tone  Receive  Mode  Radio
      KX1ADA  146.520   none       146.520  FM    Handheld (battery)
      KX1BEN  146.520   none       146.520  FM    Mobile (battery)

| Key | What it does |
|-|-|
| ↑ ↓, `j` `k`, Home, End, Page Up, Page Down | Move or scroll |
| Enter or → | Pick a volunteer, which narrows the roster to their contacts. Then open a contact into its settings or its relay chain |
| Esc or ← | Go back |
| `b` | Switch between mains power and a blackout, in which only what has a battery works |
| `o` | Also list those who are out of reach. Each opens into the test or equipment that's missing |
| `p` | Pick the contact under the cursor, to see their own contacts |
| `/` | Find a call sign or a name. The cursor goes to a whole call sign or station name, and otherwise prefers a volunteer to their radios |
| `s` | On the roster, open the page of stations. There Enter takes a row off the air or puts it back, and `c` puts everything back |
| `w` | On the roster, read all the warnings, if there are any. Their page only scrolls, goes back or quits |
| `q` | Quit |

On the roster, a *group* is everyone who can pass a message to each other. Losses are measured against the usual network, with mains power and everything on the air. *CUT OFF* there means that someone has lost all their contacts, and *loses 4* that they can no longer raise four people who are on the air. In a picked volunteer's list, *CUT OFF* marks each person that they lose. Someone whose radios are all off comes last, as *OFF AIR*, and counts in nobody's losses.

## Chains that last
A chain *lasts* if each of its steps would still be a contact in a blackout, with whatever is off the air still off. On mains power, the line under a chain's call signs says whether it does:

    KX1ADA → KX1BEN → KX1ELI
    This chain would work in a blackout.

Such a chain has the relays and the settings that you'd see after `b`, even if a step takes two channels, so nobody has to retune. Any other says `This chain needs mains power.`

A chain always has the fewest people possible, and of those that do, one that lasts is preferred. So if a chain needs mains power, press `b`: there may be a longer one that doesn't. Someone who's cut off is explained by the chain that you'd be shown on mains power with everything on the air.

Their row in your list blames the step that leads on from the last person on that usual chain whom you can still raise, or from you if there's none. That's just one step of one chain. A later step may be broken too, so mending the one that's blamed may not be enough, and mending something on another chain may do as well. Their page has every step of the usual chain.

## Weak points
`s` lists each repeater, each volunteer, and each radio of those who have several, with the people that it would *strand* if it went off the air:

    Station            Strands Who
    Bald Knob                4 KX1DEV, KX1HAL, KX1KIT, KX1LOU
    KX1ADA                   2 KX1CHO, KX1IDA
    KX1ADA's Handheld        2 KX1CHO, KX1IDA

That starts from the groups as they are now, on the chosen power and with whatever is already off. In each group, everyone outside the largest group that would remain of it is stranded, unless they'd be off the air themselves.

Whatever you take off carries nothing on any screen, until you put it back or quit. The rows move only when the page opens or the power changes, so you can work down a roll call.

## The files
Give it a folder of three CSV files in UTF-8, like those in example/. Every column below has to be there, in any order, and other columns are ignored. Frequencies are in MHz. A tone is a standard CTCSS tone such as `100.0`, a DCS code such as `D023`, or `1750` for a burst. If a row has a mistake, the program prints its file and line, and doesn't start.

Don't use `"` as a ditto mark, since CSV joins everything between two quotes into one cell. A cell or a heading of several lines is refused if it begins, apart from spaces, with a comma or a line break, even if it was meant as a note. It's also refused if it has enough commas to end one row and start another. But a stray quote that has text after it, as in `"weak`, can still hide the rows down to the next quote with no warning, if they're also short of commas. A ditto mark that a spreadsheet saves hides no row, and is read as the text `"`, even as a call sign.

**radios.csv** has a row for each radio.

| Column | Holds |
|-|-|
| call, name | Its owner. The name may be blank |
| radio | What the owner calls it, such as `Handheld` |
| transmits | Bands or channels, such as `144-148 446.00625`. Blank for a scanner |
| receives | The same. Blank means what it transmits |
| modes | Any of `FM AM USB LSB`. Blank means FM |
| sends tones | `CTCSS` or `DCS` for all of that kind, or single tones. Blank for none |
| needs tone | The tone that its squelch waits for in FM, if any. In AM, USB and LSB no tone is needed or sent |
| battery | `yes` if it works in a blackout, or `no` |

**repeaters.csv** has `repeater` (its name), `input`, `output`, `needs tone` (to open it, if any), `sends tone` (on its output, if any) and `battery`.

**tests.csv** has a row for each range test, in one direction. Using a repeater takes a row to it and a row from it.

| Column | Holds |
|-|-|
| date | Such as `2027-01-31`, or blank. A pass counts only if it's dated after every failure of the same path |
| from, to | Who sent and who listened: a call sign or a repeater's name |
| from radio, to radio | Which radio. Blank for a repeater, and optional for someone who has just one |
| frequency, mode | What was used. A blank mode means FM, and a repeater's frequency may be blank |
| heard | `yes` or `no` |

The roster warns of a test, passed or failed, that its radios couldn't have made: one of them lacks its mode, the sender can't transmit its frequency, or the listener can't receive it. With a repeater, that's FM and the repeater's input or output. Tones and batteries play no part. The row still counts as it's written, so until you mend a mistyped failure, its contact may stay listed. A date after tomorrow gets a warning too.

So does each FM test between two people, passed or failed, that's on exactly a listed repeater's output or input: `146.940 is Hill's output, but this test counts as simplex`. The program can't tell whether it went through the repeater, so it counts as it's written. Until you enter it as a row to the repeater and a row from it, a pass may show a simplex contact that nobody tried, even in a blackout, and a failure doesn't count against the repeater. A test that really was simplex keeps its warning. There's none for a repeater that isn't listed, or for a frequency that's slightly off.

## What's proved
These hold for any network once it's loaded, on either power and whatever is off the air:
- **Contacts.** A contact's settings work both ways. Each radio covers its frequencies and mode, and every tone that's needed in FM is sent. Each direction has passed its own range test, later than any failure between the same stations on that frequency and mode.
- **No contact is missed.** Two people are in contact if any settings would work both ways, in one mode and with one radio at each end. In AM, USB and LSB the settings have no tone, and tones never cost a contact.
- **Chains.** Every step of a relay chain is a contact, and no chain has fewer people. Someone is out of reach only if there's no chain at all. If you can raise me, I can raise you.
- **Chains that last.** If any of the shortest chains to someone lasts, so does the one that's chosen. That goes for the usual chain to someone who's cut off, too.
- **What's said of a chain.** On mains power, a relay chain is said either to work in a blackout or to need mains power. If it's said to work, it does, on the settings that it's given. If it's said to need mains power, a blackout would break one of its steps. In a blackout, neither is said.
- **Outages.** No contact or chain that's given as working uses anything that's off the air, or in a blackout anything without a battery. An outage never adds a contact. The people that a picked volunteer loses are exactly those on the air who usually have a chain and now have none. Someone counts as off the air exactly when all their radios are.
- **What's blamed.** What a CUT OFF row blames is a usual contact that's now broken, from the picked volunteer or someone that they can raise, to someone that they can't.
- **Weak points.** Each row of the page of stations has exactly the people that it would strand as things are now, and their number. They're the ones who are stranded once you take that row off. Taking stations off or putting them back changes no others, and putting everything back leaves nothing off. Changing the power leaves the same stations off.
- **The roster.** The Direct, Relayed and *loses* counts are exact. Two people share a group exactly when they can raise each other. Someone is CUT OFF exactly when they're on the air, usually have a contact, and now have none.
- **Lists.** Unless you're searching, the roster has everyone, and a volunteer's list has everyone that they can usually raise. A list is never left over from another volunteer, or from before you changed the power or the stations.
- **Settings.** Each table of settings, and each channel in the Through column, comes from a contact between those two people as things are now. A chain has a table for each step, in order. A table holds each direction's frequencies, tone, mode and radio.

These proofs stop short of the screen. Putting the answers into words, such as a frequency, a tone or the line under a chain, and drawing them, is only tested.

Less is proved of reading the files:
- If they load, there's one radio, repeater or range test for each row that isn't blank.
- There are as many warnings of an impossible test as there are tests that their radios couldn't have made. The same goes for FM tests between two people on a repeater's frequency. The screens are handed every warning.
- When one row is added:
  - Its `battery` or `heard` says yes or no, and is taken as it says. Its `needs tone` or `sends tone` counts as no tone only if it's blank.
  - A range test goes in the direction of its `from` and `to`. It gets one warning that it's impossible, with its line, if its radios couldn't have made it, and otherwise none. Likewise, it gets one just if it's in FM, between two people and on a listed repeater's frequency.
  - No earlier radio, repeater, test or warning is changed.

Splitting a file into rows, and adding each of them in turn, is only tested. No proof says that a good file is accepted, that a mistake is reported at the right line, or that the program can't crash.

## What's only tested
- The rest of reading the files: finding each cell by its heading, what the other cells mean, the list of names, who owns each radio, which of someone's radios a test names, that a test with a repeater gets its frequency and FM, dates in the future, stray quotes, and the file and line of each mistake. Random networks are written in untidy layouts, and with mistakes in each column that can have one.
- Which way to talk comes first, that every way is shown, which of two equally good chains is used, that one that lasts has the very relays and settings that `b` shows, that a list names the same relays as its page, the order of lists, the groups' numbers and the totals above each list.
- Which rows the page of stations has, their names and order, which stations each stands for, and that Enter puts back the row under the cursor.
- Which radio, mode, frequency or repeater a warning names, its words, its place among the row's others, and the page of warnings.
- The explanations, including the page of someone who's cut off, that their row blames the last such step of the usual chain, which of its stations are named, and the notices and marks of what's off the air.
- The keys, the search and the terminal. The cursor is read after every key of random searches in each list, among names that are parts of each other.

The roster, every list and every page are read off the screen on 200 random networks, on mains power and in a blackout, with and without stations off the air, and compared with a plain model that starts from the files' cells. That includes the reason that each channel doesn't work, and every warning. The page of stations is read on each network too, on one power, before and after Enter. The roster, the lists and their pages are also read on 200 more networks, which are made to have a choice of chains. Indexes are checked as the program runs.

A thousand volunteers load in under a second, even if they have two radios each and share three repeaters. That time grows with the square of the number of radios, and with the channels that they share. With 200 such volunteers, each key on the page of stations takes a quarter of a second at most. Opening it, switching a row and changing the power there grow with the cube of their number, so with a thousand they take from one to about twenty seconds. They're slowest when most people have no contacts, as in a blackout that stops the repeaters. Another 500 repeaters that no test names add next to nothing.
