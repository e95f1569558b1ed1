# A Voice Across the Party

A word game on a 2D canvas. Four guests talk at once, and their letters arrive shuffled into one ribbon. Pull the words out, and the room quiets until you can hear your friend Wren. Wren's news takes ten rooms to tell, and an endless after-party follows.

It's written in Stet, whose pages are experimental. It has been tried only in Chromium.

    stet run --watch    # serves the page, and needs Node 22.15 or later
    stet test           # needs Chromium
    stet prove
    stet release        # writes the site to site/dist

## Playing

- Type a word that runs left to right along the ribbon, and press Enter or Space. Or tap its letters, and then Lift.
- The bubbles give each guest's topic and word lengths. Some letters show their speaker's color and mark, and more do as the room gets quieter.
- A word that nobody said can strand other letters, which turn red. Click that word, below the field, to put it back.
- Lean in, or click a guest's head or bubble, to be given a letter.
- Each hint is a slip, and so is each misheard word that you put back. Up to one slip earns three stars, and up to six earn two.

Every room is open from the start, and the browser saves each one's moves and best stars. Sound is off until you turn it on.

## The rules

These are **proved**, for every input:

- Merging keeps all of each speaker's letters, once each and in order (merge.stet).
- A ribbon accepts a word just when it's in the dictionary that it's given, and appears in order among the letters that are left. A refusal changes nothing (fit.stet, ribbon.stet).
- Every lifted word is spelled, in order, by its letters, and no letter belongs to two lifted words. Putting a word back removes that word and no other.
- Of all the ways that a word fits, the one that's taken breaks the fewest spoken words that were still whole. If any fit would break none, it breaks none.
- A ribbon is separated just when every letter is in a lifted word, whichever words those are. No move changes a game that's won (game.stet).
- Recording a move or starting a room over never lowers its best stars, or changes another room's record (progress.stet).

These are **only tested**:

- That merging finishes, and that the ribbon is told the right places for the spoken words.
- That every remark is made of built-in words, and that the guests' words win a party in any order.
- That among equally harmless fits, the one where somebody said that very word is taken.
- The word list, hints, stars, messages, which letters show their color or are marked as stranded, saving and the layout.
- The picture. Tests read back the tiles' colors, a bubble's blanks, the turned heads and the golden ribbon. The shapes of the letters and the scenery were checked by eye.

The sound is only tested to run without an error. Nobody has listened to it.

## Where the brief was silent

- The built-in words are about 9,600 everyday words of three letters or more, written for this game, so some real words are missing. Add them in site/src/words.
- The "intended remainder" is the spoken words that still have all their own letters. A word isn't counted as whole just because other letters could stand in for those it has lost.
- Tapped letters only spell the word. The game still chooses which letters to lift.
- Winning with your own words still shows what everyone really said.
- All the tabs of a browser show the same game.

## The code

It's all in site/src.

| Files | What they have |
|-|-|
| merge, fit, ribbon, game, draft, progress | The rules, with no vars or views |
| dictionary, script, party, wording | The words, the remarks, the dealing of a party and the messages |
| scene/ | Where things are on the canvas, and how they move |
| paint/ | The drawing |
| session, sound | The page's state, and its sound |
| app, stage, controls, result, rooms, help | The views |

A party is dealt from its number, and a save is a list of moves to replay. So if you change the remarks or the shuffle, a game in progress loses the words that no longer fit, though its best stars are kept.

The page uses Stet's look, icons, dialogs, tooltips and storage. It leaves out toasts, since each move's message belongs beside the field; shortcuts, since every letter is for spelling; menus, since the list of rooms also tells the story, and needs a dialog's space; and extra/undo, since words go back in any order, and undoing mustn't erase a slip.
