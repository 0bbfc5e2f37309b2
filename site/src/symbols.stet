// The icons for kinds of source and for marks.
import icons { Icon }
import ./evidence { Mark }
import ./source { Kind }

pub view KindIcon(kind: Kind) {
  <Icon
    name={match kind {
      :pump => icons.droplets
      :elevator => icons.arrow_up_down
      :bar => icons.martini
      :fan => icons.fan
      :boiler => icons.flame
      :laundry => icons.washing_machine
      :kitchen => icons.chef_hat
      :ice_machine => icons.snowflake
      :pipe => icons.cylinder
      :other => icons.cog
    }}
  />
}

pub view MarkIcon(mark: Mark) {
  <Icon
    name={match mark {
      :disturbed => icons.zap
      :quiet => icons.moon
      :empty => icons.door_open
    }}
  />
}
