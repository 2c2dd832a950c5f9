// How each purpose is named and drawn. Its color comes from the class `for-NAME` in style.css.
import icons { Icon }
import messages
import ../../share/purposes { Purpose }

pub fn purpose_name(purpose: Purpose) -> Text {
  say(match purpose {
    :new_phone => :new_phone
    :plan_change => :plan_change
    :setup_help => :setup_help
    :repair => :repair
    :billing_dispute => :billing_dispute
    :cancellation => :cancellation
  })
}

pub view PurposeLabel(purpose: Purpose) {
  <span class="purpose for-{purpose.name}">
    match purpose {
      :new_phone => <Icon name={icons.smartphone}/>
      :plan_change => <Icon name={icons.repeat}/>
      :setup_help => <Icon name={icons.life_buoy}/>
      :repair => <Icon name={icons.wrench}/>
      :billing_dispute => <Icon name={icons.receipt_text}/>
      :cancellation => <Icon name={icons.door_open}/>
    }
    {purpose_name(purpose)}
  </span>
}

pub view Legend(shown: [Purpose] = Purpose.all) {
  <p class="row legend">
    for purpose in shown {
      <span class="for-{purpose.name}">{purpose_name(purpose)}</span>
    }
  </p>
}

table Say         | text: Literal? {
  new_phone       | `New phone`
  plan_change     | `Plan change`
  setup_help      | `Setup help`
  repair          | `Repair`
  billing_dispute | `Billing dispute`
  cancellation    | `Cancellation`
}

Say is translated
