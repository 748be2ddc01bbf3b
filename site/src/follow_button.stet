// Following a thread, and stopping.
import icons { Icon }
import ../../src/follows

pub view FollowButton(thread_id: Int, is_following: Bool, is_small: Bool = false) {
  <button
    class.small={is_small}
    on.click={
      if is_following {
        await Server.follows.unfollow(thread_id)
      } else {
        await Server.follows.follow(thread_id)
      }
    }
  >
    if is_following {
      <Icon name={icons.bell_off}/>
      "Unfollow"
    } else {
      <Icon name={icons.bell}/>
      "Follow"
    }
  </button>
}
