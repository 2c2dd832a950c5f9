// The customer's two screens, for their own phone or a tablet by the door.
import calls
import icons { Icon }
import messages
import router
import ../../src/ratings { Ticket }
import ./field { Field }
import ./layout { Lobby }
import ./purpose_labels { PurposeLabel }
import ./store_clock { store_day_and_time }
import ./visit_parts { stars_label }

fn address_for(code: Str) -> Href { "/rate/{code.trim()}" }

// Some text can't be part of a path, such as "..".
type TypedCode = Text
  where not it.is_blank() and address_for(it).is_valid(), "Enter the code that your clerk gave you."

view EnterCode() at "/rate" in Lobby {
  <title>{say(:title)}</title>
  <div class="card stack"><h1>{say(:title)}</h1><CodeForm/></div>
}

view CodeForm() {
  fn open(code: TypedCode) { router.push(address_for(code)) }

  <form on.submit={open(form)} data-never-store="">
    <Field
      label={say(:code)}
      name="code"
      placeholder="ABC-234-XYZ"
      autocomplete="off"
      autocapitalize="characters"
      required
    />
    <button class="primary">{say(:go_on)}</button>
  </form>
}

view RateVisit(code: Text) at "/rate/{code}" in Lobby {
  live lookup = await Server.ratings.look_up(code)

  <title>{say(:title)}</title>
  <div class="card stack">
    match @lookup {
      :open(ticket) => <RatingForm ticket={ticket}/>
      :rated => <Ending heading={say(:thanks)} detail={say(:rated)}/>
      :closed => <Ending heading={say(:expired)} detail={say(:closed)}/>
      :signed_in => <hgroup><h1>{say(:for_customers)}</h1><p>{say(:signed_in)}</p></hgroup>
      :unknown => {
        <h1>{say(:title)}</h1>
        <p class="alert warning" role="alert">{say(:unknown(code))}</p>
        <CodeForm/>
      }
    }
  </div>
}

view RatingForm(ticket: Ticket) {
  live decision = calls.deciding_on(ticket)

  <hgroup><h1>{say(:question(ticket.clerk))}</h1><p>{store_day_and_time(ticket.at)}</p></hgroup>
  <p class="about">
    <strong><PurposeLabel purpose={ticket.purpose}/></strong>
    <small class="muted">{say(:check_purpose)}</small>
  </p>
  <form on.submit={await Server.ratings.rate(@decision.seen, form)} data-never-store="">
    <fieldset class="star-picker" aria-label={say(:your_rating)}>
      for count in 1..=5 {
        <label>
          <input
            class="sr-only"
            type="radio"
            name="stars"
            value={count}
            aria-label={stars_label(count)}
            required
          />
          <Icon name={icons.star}/>
        </label>
      }
    </fieldset>
    <label>{say(:comment)} <textarea name="comment" rows="3"></textarea></label>
    <button class="primary">{say(:send)}</button>
    <small class="muted">{say(:who_sees)}</small>
  </form>
}

view Ending(heading: Str, detail: Str) {
  <hgroup role="status"><h1>{heading}</h1><p>{detail}</p></hgroup>
  <a href="/rate">{say(:another)}</a>
}

table Say               | text: Literal? {
  title                 | `Rate your visit`
  code                  | `The code on your slip`
  go_on                 | `Continue`
  question(clerk: Text) | `How did {clerk} do?`
  check_purpose         | `If that isn't why you came, tell your clerk before you rate.`
  your_rating           | `Your rating`
  comment               | `Anything to add? (optional)`
  send                  | `Send rating`
  who_sees              | `Your clerk and their manager will see this. It can't be changed once it's sent.`
  thanks                | `Thank you`
  rated                 | `This visit has been rated.`
  expired               | `This code has expired`
  closed                | `A visit can be rated for three days.`
  for_customers         | `This page is for customers`
  signed_in             | `You're signed in as staff. Ask the customer to use their own phone, or a device that nobody is signed in on.`
  unknown(code: Text)   | `No visit has the code {code}. Check it and try again.`
  another               | `Enter another code`
}

Say is translated
