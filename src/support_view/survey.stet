// Works out what the support view has to show.
part of support_view

// `chains` has a tightest chain for each of `places`.
data Survey {
  places: List<Cell>,
  chains: List<List<Joint>>,
  key_hanger: KeyHanger?,
  forecast: Forecast?,
}

fn Survey.new(spring: Season) -> Survey {
  places = egg_places(spring)
  key_hanger = eggs.find_key_hanger(spring.site, places)
  chains = places.map(place => eggs.chain_under(spring.site, place, key_hanger?.piece))
  Survey { places, chains, key_hanger, forecast: spring.forecast() }
}

// Until there are eggs, this shows what would hold them.
fn egg_places(spring: Season) -> List<Cell> {
  if spring.clutch.lying.is_empty() { copy eggs.places[..] } else { spring.clutch.lying }
}

fn is_in(chains: [List<Joint>], piece: Size) -> Bool {
  chains.any(chain => chain.any(joint => joint.piece == piece))
}

fn Survey.at_risk(self) -> [Size] {
  if @forecast is some(forecast) { forecast.pieces } else { [] }
}

fn Survey.layer_of(self, piece: Size) -> Layer {
  if piece == @key_hanger?.piece { return :key_hanger }
  match (is_in(@chains, piece), @at_risk().has(piece)) {
    (false, false) => :safe
    (false, true) => :at_risk
    (true, false) => :chain
    (true, true) => :chain_at_risk
  }
}

// The panel lists a chain through the key hanger, or with none, the longest.
fn Survey.listed_chain(self) -> List<Joint> {
  chain = @chains.first_where(each => each.any(joint => joint.piece == @key_hanger?.piece))
    else @chains.max_by(each => each.size)
  chain else panic("there's always a place")
}
