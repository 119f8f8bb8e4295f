// All that a shower curtain can see and feel, from the knee down.
pub module

pub type Side = left | right

// What a leg does about an embrace.
pub type Reply = bore_it | kicked | shouted

pub data Embrace { side: Side, seconds: Size, reply: Reply }

pub type Remedy = standing_back | wet_seal | bottle | magnets | clothespin
