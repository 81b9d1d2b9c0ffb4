// How lengths, flows and prices are written in a sentence.
import ./units { Flow, Metres, Pesos }

pub fn metres(amount: Metres) -> Text { "{amount.text().without_trailing_zeros()} m" }
pub fn litres(rate: Flow) -> Text { "{rate.text().without_trailing_zeros()} L/min" }
pub fn pesos(amount: Pesos) -> Text { "${amount.text().with_commas()}" }
