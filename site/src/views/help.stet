// The rules, the published ranking and the keys.
import icons { Icon }
import widgets/dialog
import widgets/shortcuts
import widgets/tabs
import ../game { hands_in_match }
import ../rules/cards { parse_cards }
import ../rules/pots { antes }
import ../rules/ranking { Category }
import ./commands
import ./look_back
import ./playing_card { CardFace, GapMark }

pub table Topic | title: Str {
  rules         | "Rules"
  ranking       | "Ranking"
  keys          | "Keys"
}

var open_topic: Topic? = none

pub fn show(topic: Topic) { @open_topic = topic }

pub view Help() {
  topic = @open_topic else return

  <dialog.Sheet side={:right} aria-label="How to play" on.close={@open_topic = none}>
    <div class="heading">
      <tabs.Tabs
        id="help"
        aria-label="Topics"
        items={Topic.all}
        selected={topic}
        on.select={show(value)}
      >
        view label(tab) { {tab.title} }
      </tabs.Tabs>
      <button class="ghost icon" aria-label="Close" autofocus on.click={@open_topic = none}>
        <Icon name={icons.x}/>
      </button>
    </div>
    <tabs.Panel id="help">
      match topic {
        :rules => <Rules/>
        :ranking => <Ranking/>
        :keys => {
          <shortcuts.Sheet commands={commands.all}/>
          <p>"Tab moves among your cards and the buttons, and Enter chooses one."</p>
          <h3>"In a look back"</h3>
          <shortcuts.Sheet commands={look_back.keys}/>
          <p>"The game's keys do nothing until you return."</p>
        }
      }
    </tabs.Panel>
  </dialog.Sheet>
}

view Rules() {
  <h3>"Split"</h3>
  <p>
    "You and your rival each get fourteen cards from one deck, and lay them out in secret, in three "
    "rows of five with one gap. Each row has its own pot. You both ante {antes[0]} for the top, "
    "{antes[1]} for the middle and {antes[2]} for the bottom, and any hand may go in any row."
  </p>
  <h3>"Wager"</h3>
  <p>
    "The columns are exposed from the left. After each of the first four, you both bet on every row "
    "at the same time, up to 2, then 4, 6 and 8. The limit drops if either stack couldn't cover it."
  </p>
  <p>
    "Whoever bet less on a row must call the difference, or fold that row and give up its pot. The "
    "part of a bet that isn't called goes back, and the other rows play on. If all three are "
    "folded, the hand ends and every card is shown."
  </p>
  <h3>"Slide"</h3>
  <p>
    "After each wager you may each slide one hidden card into your gap, from any row, even a folded "
    "one. The gap moves to where that card was. An exposed card never moves."
  </p>
  <p>
    "A hidden gap looks like any other card, and a slide into it is secret. A card that slides into "
    "an exposed gap lands face up, and stays there."
  </p>
  <h3>"Undo"</h3>
  <p>
    "Until you lock in, Undo takes back your latest swap, sort or Suggest, and then the one before, "
    "as far as the deal. After a wager, it takes back the slide that you're trying. It also puts down "
    "any card that you've picked up."
  </p>
  <p>
    "It can't take back the lock-in, a slide that you've confirmed, or a bet. There's no Redo, and a "
    "reload leaves nothing to undo."
  </p>
  <h3>"Show down"</h3>
  <p>
    "When the fifth column turns, the better hand in each row takes its pot, and a tie splits it. A "
    "match ends after {hands_in_match} hands, or when someone can't pay the antes."
  </p>
  <h3>"Look back"</h3>
  <p>
    "Until you leave a match or start another, you can look back at any finished hand: from its "
    "showdown, its figure in the hand counter, or its line in the summary. Step through the lock-in, "
    "each wager, each slide and the result, with every card face up. Those that were hidden are marked."
  </p>
  <p>
    "Going by the cards as they then lay, a bet on the weaker row is marked “from behind”, and a fold "
    "of the stronger “folded the better hand”. A slide into a hidden gap is marked “secret”."
  </p>
  <p>
    "Each slide gives your best choice in hindsight, which nets most if the open rows are compared "
    "just after your rival's slide. The result gives your best split, which nets most against your "
    "rival's final rows, for the antes alone and ignoring folds."
  </p>
  <h3>"A trick to try"</h3>
  <p>
    "Leave your gap early in your best row, and park its missing card in the last column. Let your "
    "rival bet into the hole, and then fill it."
  </p>
}

view Ranking() {
  <p>"Every row is judged by this list, whether it has five cards or four. The best is first."</p>
  <ol class="ranking">
    for category in Category.all.reversed() { <Example category={category}/> }
  </ol>
  <p>
    "Within a line, the cards that make the hand are compared first, and then the rest, highest "
    "first. In a full house, the three are compared before the pair. An ace can end a run, or count "
    "as 1 to begin one. A gap is lower than any card, and suits never break a tie."
  </p>
}

view Example(category: Category) {
  cards = parse_cards(category.example)

  <li>
    <div><b>{category.title}</b><small>{category.meaning}</small></div>
    <div class="example">
      for i, card in cards key i { <CardFace card={card}/> }
      if cards.size == 4 { <GapMark/> }
    </div>
  </li>
}
