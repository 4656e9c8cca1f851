import icons { Icon }
import ../rules/programs { Program }

// A program's icon, on a tile of its color.
pub view Emblem(program: Program) {
  <span class="emblem" data-program={program}>
    match program {
      :pantry => <Icon name={icons.carrot}/>
      :warmth => <Icon name={icons.flame}/>
      :clinic => <Icon name={icons.stethoscope}/>
      :roof => <Icon name={icons.key_round}/>
      :boost => <Icon name={icons.hand_coins}/>
      :fare => <Icon name={icons.bus}/>
    }
  </span>
}
