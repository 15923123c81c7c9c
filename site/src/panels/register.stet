// The town's register: its score, and the line of creatures who are waiting for a room.
import ../picture/portraits { Badge, HammockIcon }
import ../rules/creatures { Creature, Species }
import ../rules/score { points_per_bridge, points_per_crossing }
import ../session

pub view Register() {
  <aside class="register" aria-label="Town register">
    <dl class="totals">
      <div><dt>"Score"</dt><dd id="score">{session.points.total()}</dd></div>
      <div><dt>"Roofs left"</dt><dd id="roofs-left">{session.town.roofs_left()}</dd></div>
    </dl>
    <section class="line">
      <h2 id="line-title">"Waiting for a room"</h2>
      <p>"Each room goes to the largest who fits and can stand its tilt."</p>
      // The list takes the focus when the hammock's buttons go.
      <ol tabindex="-1" aria-labelledby="line-title">
        for creature in session.town.lodging.waiting key creature.name {
          <Waiter creature={creature}/>
        }
      </ol>
    </section>
    <Census/>
  </aside>
}

view Waiter(creature: Creature) {
  live would_move_in = session.shown.lodging.tenants().has(creature)
  live would_leave = session.preview?.gave_up == creature

  <li class={creature.species.name} class.moving={@would_move_in} class.leaving={@would_leave}>
    <Badge creature={creature}/>
    <b>{creature.name}</b>
    <span class="needs">
      <span>"{creature.size.with_commas()} tiles"</span>
      <span>
        if creature.has_tilt_limit() { "up to {creature.tolerance}°" } else { "any tilt" }
      </span>
    </span>
    if creature.has_hammock {
      <span class="gift given" role="img" aria-label="Has the hammock"><HammockIcon/></span>
    } else if session.has_hammock_to_give and creature.has_tilt_limit() {
      <button
        class="plain gift"
        aria-label="Give {creature.name} the hammock"
        data-tip="A hammock for {creature.name}"
        data-tip-side="top"
        on.click={session.give_hammock(creature)}
      >
        <HammockIcon/>
      </button>
    }
    <span class="worth">"+{creature.species.points}"</span>
  </li>
}

// Where the score comes from.
view Census() {
  live tenants = session.town.lodging.tenants()

  <dl class="census">
    for species in Species.all {
      count = @tenants.count(tenant => tenant.species == species)
      <div class={species.name}>
        <dt>{count.with_noun(species.name, species.plural)}</dt>
        <dd>{count * species.points}</dd>
      </div>
    }
    <div class="sun"><dt>"Sunlit rooms count twice"</dt><dd>{session.points.sunshine}</dd></div>
    <div class="bridges">
      <dt>"Footbridges, {points_per_bridge} each"</dt><dd>{session.points.bridges}</dd>
    </div>
    <div class="crossings">
      <dt>"Bridges between trees, {points_per_crossing} each"</dt>
      <dd>{session.points.crossings}</dd>
    </div>
  </dl>
}
