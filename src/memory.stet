// Shares out the server's memory. Once three quarters of its limit is in use, the runtime stops any
// task that needs much of it, as saving a large board does.
import runtime
import server/config

// Room for the program's code, for viewers, and for changing and saving the largest board. If data
// could fill this too, no card on that board could be moved, or even removed to make room.
const working_memory = 12 << 20

// A save writes its board out and reads it back, and holds both until it's on disk.
const save_size_per_card = 4 << 10

pub fn has_room_for_data() -> Bool { config.has_memory_for_growth(working_memory) }

pub fn save_size(card_count: Size) -> Size { (card_count + 1) * save_size_per_card }

// What the saves in progress may hold between them. It's the gap between the 70% that data may
// come near, and three quarters.
pub fn room_for_saves() -> Size { Size(limit() / 20) }

fn limit() -> Int { runtime.read(:memory_limit) else Size.largest() }
