// What the results say.
import fields
import ./rules/contestant { Contestant }
import ./rules/sea { Gulp }
import ./rules/standings

pub data Row { place: Int, eel: Text, food: Int, junk: Int, water: Int, total: Int }
pub Row is fields.Fields

pub fn rows_of(gulps: [Gulp]) -> List<Row> {
  Contestant.all.map(who => row_of(gulps, who)).sorted_by(row => row.place)
}

fn row_of(gulps: [Gulp], who: Contestant) -> Row {
  hauls = gulps.filter(gulp => gulp.eater == who).map(gulp => gulp.haul)
  Row {
    place: standings.place_of(gulps, who),
    eel: who.label,
    food: hauls.sum(haul => haul.food),
    junk: -hauls.sum(haul => haul.junk),
    water: -hauls.sum(haul => haul.water),
    total: standings.total_of(gulps, who),
  }
}

pub fn verdict(gulps: [Gulp]) -> Text {
  match standings.winners(gulps) {
    [:you] => "You win!"
    [rival] => "{rival.label} wins"
    several => "{several.map(who => who.label).join(" and ")} tie"
  }
}
