// Links that carry lakes: copying one for a friend, and taking up one that a friend has sent.
import widgets/dialog
import ../rules/sharing
import ../rules/valley { Valley }
import ./address
import ./copier { Copier }
import ./game

pub fn share() {
  link = "{address.link_to(game.river)}&lakes={sharing.write_lakes(game.valley)}"
  answer = await Copier.write(link)
  game.announce(:shared(answer is :copied))
}

pub fn follow(lakes: Str) {
  followed = sharing.follow(lakes, game.river.chart.letters)
  arrival = followed.arrival(game.valley)
  if arrival is :asks and not await agrees_to_use(followed.valley) { return }
  if arrival is not :keeps_mine { game.use_link(followed.valley) }
  game.announce(:followed_link(followed.is_whole))
}

fn agrees_to_use(sent: Valley) -> Bool {
  mine = game.valley.lakes.size.with_noun("lake", "lakes")
  await dialog.confirm(
    "Use the link's lakes?",
    detail: "Your {mine} would go. The link has {sent.lakes.size}.",
    accept: "Use the link's",
    decline: "Keep mine",
    is_destructive: true,
  )
}
