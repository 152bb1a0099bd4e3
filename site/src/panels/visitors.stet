// The guests' names, and what they write in the visitors' book.
import ../rules/guests { Receipt }

const names: List<Text> = [
  "Lady Drizzleby", "Col. Mackintosh", "Miss Puddifoot", "Dr. Foster", "Mrs. Gamp", "Rev. Flood",
  "Mr. Wellington", "Capt. Bilge", "Prof. Dewhurst", "Miss Rainsford", "Judge Mildew", "Mrs. Brook",
  "Mr. Sprinkle", "Madame Pluie", "Sir Giles Damp", "Widow Tarn", "Nurse Wade", "Mr. Fairweather",
  "Dean Shipley", "Signor Goccia", "Miss Marsh", "Major Gale", "Aunt Drusilla",
]

const praise: List<Text> = [
  "Slept like a log. A dry log.",
  "I was warned about this place, and am almost disappointed.",
  "Brought my own umbrella to bed. Did not need it.",
  "The only wet thing was the soup.",
  "A most agreeable ceiling. It stayed where it was.",
  "I shall tell my friends, though they will not believe me.",
  "Heard the rain all night, and met none of it.",
]

const grumbles: List<Text> = [
  "Something tapped on my forehead until dawn.",
  "My stockings were drier when I took them off.",
  "I did not ask for running water in the room.",
]

const outrage: List<Text> = [
  "I have crossed the Bay of Biscay, and it was drier.",
  "My slippers left without me, on the tide.",
  "There is a frog in my portmanteau.",
  "I asked for a bed and a bath, but not together.",
  "Kindly forward my hat when it makes landfall.",
]

pub fn name_on(receipt: Receipt) -> Text { names[receipt.booking.guest % names.size] }

pub fn remark_on(receipt: Receipt) -> Text {
  remarks = if receipt.refund == 0 {
    praise
  } else if receipt.pints < guests.soaking_pints {
    grumbles
  } else {
    outrage
  }

  remarks[receipt.booking.guest % names.size % remarks.size]
}
