// Each family has a crest as well as a color, for those who can't tell the colors apart.
import icons { Icon }
import ./family { Family }

fn drawing_for(family: Family) -> icons.Drawing {
  match family {
    :luckhurst => icons.clover
    :bramley => icons.apple
    :pike => icons.fish
    :finch => icons.feather
    :tolley => icons.bell
  }
}

pub view Crest(family: Family, ...svg) {<Icon name={drawing_for(family)} .../>}
