// The most items that a list in running code can hold. It's Stet's limit, and not one of ours.
//
// A list that a spec function builds has no limit. So a lemma that stores one in a record or passes
// it to ordinary code has to require that it fits, and a proof that can't tell calls the lemma
// under `if text.size <= max_list_size`. No promise is weaker for that, since no call can be given
// a longer text, or return one.
pub const max_list_size = 1 << 48
