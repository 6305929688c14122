// What the 64 bits of a heap word mean. The top two bits give its kind:
//
//     00  a pointer, which is just the address of a header, or nil if that's 0
//     01  a number, plus 2^61 so that it isn't negative
//     10  a header: the size in bits 10 to 41, the tag in bits 2 to 9, and the age in bits 0 and 1
//     11  a forwarding pointer, which replaces the header of an object that has been copied
//
// Since every word says what it is, the collector can scan any range of words without knowing where
// its objects start. And one range test tells whether a word is a pointer into a given space.

const kind_shift = 62
const number_kind: u64 = 1 << kind_shift
const header_kind: u64 = 2 << kind_shift
const forwarding_kind: u64 = 3 << kind_shift

const number_bias = 1 << 61
const tag_shift = 2
const size_shift = 10

pub const nil: u64 = 0

// Address 0 is nil, so nothing is kept there.
pub const first_address = 1
pub const last_address = (1 << kind_shift) - 1
pub const bytes_per_word = 8

// The index of a word. It has all of a pointer's 62 bits, though the largest heap needs far fewer.
pub type Address = Int where 0 <= it <= last_address

// A number that fits in a word beside the two bits of its kind.
pub type Number = Int where -number_bias <= it < number_bias

// An object grows one older with each collection that it survives, up to its heap's age limit.
pub type Age = Int where 0 <= it <= 3
pub type AgeLimit = Int where 1 <= it <= 3

// The tag is the caller's own. The size counts the fields, which follow the header.
pub data Header { tag: u8, size: u32, age: Age }

pub fn Header.pack(self) -> u64 {
  // A header reads back as it was, and is never mistaken for another kind of word.
  claim is_header(result) and Header.unpack(result) == self
  claim never panics

  header_kind | (u64(@size) << size_shift) | (u64(@tag) << tag_shift) | u64(@age)
}

pub fn Header.unpack(word: u64) -> Header {
  claim never panics

  Header { tag: u8.wrap(word >> tag_shift), size: u32.wrap(word >> size_shift), age: Int(word & 3) }
}

// The words that the object takes up, including this header.
pub fn Header.words(self) -> Int {
  claim never panics

  Int(@size) + 1
}

// The header of an object that has survived one more collection.
pub fn Header.aged(self, limit: AgeLimit) -> Header {
  claim result.age <= limit
  claim result.age == if @age < limit { @age + 1 } else { limit }
  claim result.tag == @tag and result.size == @size
  claim never panics

  Header { ..self, age: min(@age + 1, limit) }
}

// A packed header whose age is under 3, aged without being taken apart.
pub fn one_older(header: u64) -> u64 {
  claim if Header.unpack(header).pack() == header and Header.unpack(header).age < 3 {
    result == Header { ..Header.unpack(header), age: Header.unpack(header).age + 1 }.pack()
  }

  header + 1
}

// The code uses this, and the claims that judge the code use `is_pointer`. If they shared one
// function, a slip in it would change both, and no proof would notice.
pub fn leads_to_object(word: u64) -> Bool {
  claim result == is_pointer(word)

  word != nil and word < number_kind
}

pub fn is_header(word: u64) -> Bool { header_kind <= word < forwarding_kind }

// Whether this is the header of an object that takes up at most `max_words`, in one comparison.
pub fn is_header_within(word: u64, max_words: u32) -> Bool {
  claim result == (Header.unpack(word).pack() == word and Header.unpack(word).words() <= max_words)

  word -% header_kind < u64(max_words) << size_shift
}

pub fn is_forwarding(word: u64) -> Bool { word >= forwarding_kind }

pub fn forwarding_to(address: Address) -> u64 { forwarding_kind + u64(address) }

pub inline fn forwarding_address(word: u64) -> Address {
  require is_forwarding(word)

  Address(word - forwarding_kind)
}

pub fn pack_number(number: Number) -> u64 { number_kind + u64(number + number_bias) }

// A word, taken apart. The collector works on the bits, and this is for everything else.
pub type Word = nil | pointer(Address) | number(Number) | header(Header) | forwarding(Address)

pub fn Word.unpack(word: u64) -> Word {
  claim never panics

  if word == nil { return :nil }
  if word < number_kind { return :pointer(Address(word)) }
  if word < header_kind { return :number(Int(word - number_kind) - number_bias) }
  if is_header(word) { :header(Header.unpack(word)) } else { :forwarding(forwarding_address(word)) }
}

// The rest of this file is for claims, and is never built.

// A value is what a field or a root may hold.
pub spec fn is_value(word: u64) -> Bool { word < header_kind }

// Keep this apart from `leads_to_object`, which it checks.
pub spec fn is_pointer(word: u64) -> Bool { nil < word < number_kind }

pub spec fn target_of(forwarding: u64) -> Int { forwarding - forwarding_kind }

pub spec fn words_of(header: u64) -> Int {
  opaque

  claim 1 <= result <= 1 << 32

  Header.unpack(header).words()
}

pub spec fn age_of(header: u64) -> Int {
  opaque

  Header.unpack(header).age
}

pub spec fn aged(header: u64, limit: AgeLimit) -> u64 {
  opaque

  claim is_header(result) and words_of(result) == words_of(header)
  claim age_of(result) == min(age_of(header) + 1, limit)

  Header.unpack(header).aged(limit).pack()
}

// Every kind of word reads back as what was stored.
pub proof fn words_read_back(header: Header, number: Number, address: Address) {
  claim Word.unpack(header.pack()) == :header(header)
  claim Word.unpack(pack_number(number)) == :number(number)
  claim Word.unpack(forwarding_to(address)) == :forwarding(address)
  claim Word.unpack(u64(address)) == if address == 0 { Word.nil } else { :pointer(address) }
}
