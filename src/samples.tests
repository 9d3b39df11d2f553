import ./app { Policy }

pub const policy = Policy { save_time: 2s, music_turn: 1s, download_turn: 500ms, rest: 3s }
