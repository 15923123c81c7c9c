// What takes the place of the hand once a town is finished.
import ../rules/score { Rank, rank_of }
import ../session
import ../words

pub view Ending(on.again, on.new_town) {
  live total = session.points.total()
  live rank = rank_of(@total)
  live is_ranked = session.town.mode == :dealt
  live housed = session.town.lodging.tenants().size

  <section class="ending" aria-label="The finished town">
    <div>
      <h2 id="ending" tabindex="-1">
        "Night falls on {if @is_ranked { @rank.title } else { "your town" }}"
      </h2>
      <p>
        if session.town.roofs_left() > 0 {
          if session.town.seeds() > 0 {
            "None of your roofs or seeds fits anywhere. "
          } else {
            "None of your roofs fits anywhere. "
          }
        }
        "{@housed.with_noun("creature has", "creatures have")} a home, for {@total} points."
        if @is_ranked and Rank.all.get(Int(@rank) + 1) is some(next) {
          " Another {next.least - @total} would have made it {next.title}."
        }
      </p>
      if session.town.seeds() > 0 {
        <p class="unused">"It leaves {words.seeds(session.town.seeds())} unplanted."</p>
      }
      if @is_ranked {
        <p class="best">"Your best in town {session.number} is {max(session.best, @total)}."</p>
      }
    </div>
    <div class="row">
      <button on.click={on.again()}>"Try it again"</button>
      <button class="primary" on.click={on.new_town()}>"Another town"</button>
    </div>
  </section>
}
