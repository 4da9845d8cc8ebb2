// The post office's sizes and quotas. SPEC.md gives none, so these are meant to be generous.

pub const max_reply_size = 1_000  // in bytes
pub const max_marks_per_reply = 10
pub const max_replies_per_letter = 8
pub const max_letters_at_once = 10  // the missing letters that one written letter can be

// A letter has room for every mark of all its replies, so requirements never fail to fit.
pub const max_letter_size = max_replies_per_letter * max_reply_size
pub const max_letter_lines = 200

pub const max_password_size = 4_096  // in bytes, and the most that the server library will hash

// How long after its first reply a letter's postmark falls due.
pub const shortest_journey = 1m
pub const usual_journey = 24h
pub const longest_journey = 24h * 7

// A player who falls further behind the news than this misses the oldest.
pub const max_news_items = 100

// These keep one person from hoarding objects, or from filling the post office.
pub const max_traveling_per_player = 20       // the letters that they were the first to reply to
pub const max_posts_per_hour = 300            // for each player, whether or not they're accepted
pub const max_address_posts_per_hour = 1_000  // for each network address, in the same way
pub const max_joins_per_hour = 60             // for each network address

// These keep one network address from using up the server's time on its largest pages.
pub const max_wall_pages_at_once = 100
pub const max_wall_pages_per_second = 10  // once those are used
