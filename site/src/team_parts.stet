// What several screens show of the teams and their members.
import ../../src/teams { Teammate }

pub view MemberItem(member: Teammate) {
  <li>
    <div>
      {member.name} if member.email is some(email) { <small>{email}</small> }
    </div>
    <AccountBadges is_invited={member.is_invited} is_disabled={member.is_disabled}/>
  </li>
}

pub view AccountBadges(is_invited: Bool, is_disabled: Bool) {
  if is_invited { <span class="badge">"Invited"</span> }
  if is_disabled { <span class="badge danger">"Disabled"</span> }
}

pub view TeamsLocked() {
  <p class="alert">
    "While bidding is open, nobody leaves a team, and only its own members can add someone. The engineer can still withdraw an unanswered invitation, and add to a team that has nobody else."
  </p>
}
