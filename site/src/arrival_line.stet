// When a box will come, or when it did, for both its sender and the staff.
import icons { Icon }
import locale
import ../../src/arrival { Arrival, Forecast }

pub view ArrivalLine(arrival: Arrival) {
  match arrival {
    :unknown => {}
    :expected(forecast) if forecast.is_overdue => <p class="arrival with-icon danger">
      <Icon name={icons.calendar_x}/>"Overdue: was expected on {day_text(forecast)}"
    </p>
    :expected(forecast) => <p class="arrival with-icon">
      <Icon name={icons.calendar}/>"Expected on {day_text(forecast)}"
    </p>
    :delivered(at) => <p class="arrival with-icon success">
      <Icon name={icons.package_check}/>"Delivered on {locale.date_time(at)}"
    </p>
  }
}

pub fn day_text(forecast: Forecast) -> Text {
  day = locale.date(forecast.day)
  if forecast.may_be_later { "{day} or later" } else { day }
}
