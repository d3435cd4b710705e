// Why a request was refused. The caller is sent the case's name.
pub type Refusal = no_lot  // There's no lot with that number.
