// Made-up contents for the phone's screens, so that a leak looks like one.
import icons { Icon }
import ../rules/flow { Look }

pub view Mockup(look: Look) {
  <div class="mockup" aria-hidden="true">
    match look {
      :plain => <div class="filler"><i></i><i></i><i></i></div>
      :passcode => {
        <p class="figure">"• • • •"</p>
        <div class="keypad">
          for digit in 1..=9 { <span>"{digit}"</span> }
        </div>
      }
      :balance => {
        <div class="plastic"><small>"Hryvnia account"</small><b>"₴42,180.50"</b></div>
        <Row name="Salary" value="+₴18,500"/>
      }
      :list => {
        <Row name="Salary" value="+₴18,500"/>
        <Row name="Train to Lviv" value="−₴740"/>
        <Row name="Pharmacy" value="−₴312"/>
        <Row name="Rent" value="−₴11,000"/>
        <Row name="Coffee" value="−₴65"/>
      }
      :form => {
        <Row name="To" value="Taras Melnyk"/>
        <p class="figure typed">"₴2,400"</p>
      }
      :summary => {
        <p class="figure">"₴2,400"</p>
        <Row name="To" value="Taras Melnyk"/>
        <Row name="From" value="•••• 0824"/>
        <Row name="Fee" value="₴0"/>
      }
      :success => {
        <span class="tick"><Icon name={icons.check}/></span>
        <p class="figure">"₴2,400"</p>
        <Row name="Receipt" value="№ 5081"/>
      }
      :card => {
        <div class="plastic"><small>"Olena Kovalenko"</small><b>"•••• 0824"</b></div>
        <Row name="Expires" value="08/31"/>
        <Row name="CVV" value="591"/>
      }
      :settings => {
        <Row name="Name" value="Olena Kovalenko"/>
        <Row name="Phone" value="+380 •• ••• 4417"/>
        <Row name="City" value="Kyiv"/>
      }
    }
  </div>
}

view Row(name: Str, value: Str) {
  <p class="line-item"><span>{name}</span><b>{value}</b></p>
}
