// Recognizes the start of an amount, which is what tells a minus sign from a label's dash.

import unicode
import ../text/tokens { Page }

// ISO 4217's codes, and then some common abbreviations.
const currency_names = """
  AED AFN ALL AMD ANG AOA ARS AUD AWG AZN BAM BBD BDT BGN BHD BIF BMD BND BOB BRL BSD BTN BWP BYN
  BZD CAD CDF CHF CLP CNY COP CRC CUP CVE CZK DJF DKK DOP DZD EGP ERN ETB EUR FJD FKP GBP GEL GHS
  GIP GMD GNF GTQ GYD HKD HNL HTG HUF IDR ILS INR IQD IRR ISK JMD JOD JPY KES KGS KHR KMF KPW KRW
  KWD KYD KZT LAK LBP LKR LRD LSL LYD MAD MDL MGA MKD MMK MNT MOP MRU MUR MVR MWK MXN MYR MZN NAD
  NGN NIO NOK NPR NZD OMR PAB PEN PGK PHP PKR PLN PYG QAR RON RSD RUB RWF SAR SBD SCR SDG SEK SGD
  SHP SLE SOS SRD SSP STN SVC SYP SZL THB TJS TMT TND TOP TRY TTD TWD TZS UAH UGX USD UYU UZS VES
  VND VUV WST XAF XCD XCG XOF XPF YER ZAR ZMW ZWG
  Fr Ft Kč KSh Ksh kr Kr lei RM RMB Rp Rs SFr Tk TL zł
  """

const currencies: Set<Text> = Set.of(currency_names.words().map(name => copy name))

const digits = ascii_set("0123456789")

// Whether a number or a currency sign is at a token. "R$" is one sign.
pub fn starts_at(page: Page, at: Int) -> Bool {
  if is_numeral(page, at) or is_currency_sign(page, at) { return true }
  page.gap(at + 1) is :joined
    and (page.key(at) == "." and is_numeral(page, at + 1)
      or page.starts_uppercase(at)
        and page.spelling(at).size <= 3
        and is_currency_sign(page, at + 1))
}

// Whether a currency's name and then a number are at a token, as in "CHF 5", "SEK5" or "Rs. 5".
pub fn is_named_at(page: Page, at: Int) -> Bool {
  word = page.spelling(at)
  name = word.trim_end_chars(digits)
  number = if page.key(at + 1) == "." { at + 2 } else { at + 1 }
  currencies.has(name)
    and (name.size < word.size or not page.gap(number).starts_line() and is_numeral(page, number))
}

fn is_numeral(page: Page, at: Int) -> Bool { category(page, at) is :decimal_number | :other_number }

fn is_currency_sign(page: Page, at: Int) -> Bool { category(page, at) is :currency_symbol }

fn category(page: Page, at: Int) -> unicode.Category {
  var spelling = page.spelling(at)
  unicode.category(spelling.next_char() else panic("no token is empty"))
}
