// The villagers, who hold whichever ribbons the players don't.
import ./ring { Ribbon }

// Each minds one ribbon and shares its initial, which makes the picture easier to read.
pub table minder(ribbon: Ribbon) -> Str {
  :amber   => "Agnes"
  :blue    => "Barnaby"
  :crimson => "Cicely"
  :damson  => "Dunstan"
  :emerald => "Edith"
  :fawn    => "Fulke"
  :gold    => "Godiva"
  :heather => "Hodge"
}

pub fn ribbon_minded_by(name: Str) -> Ribbon? {
  Ribbon.all.first_where(ribbon => name.equals_no_case_ascii(minder(ribbon)))
}
