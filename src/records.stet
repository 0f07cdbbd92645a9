// The rows that the server saves. A form shows the message that follows each `where`.
import server/store

// ## Clubs

pub type ClubName = Text
  where not it.is_blank() and it.char_count() <= 80, "Enter a name of up to 80 characters."

// Anyone who has `invitation_code` can join, so only the host is shown it.
pub data Club { name: ClubName, host_id: Text, invitation_code: Text }

pub data ClubIndexes { invitation_code: store.Index<Text> }

pub ClubIndexes is store.Indexes<Text, Club> {
  fn add_keys(edit self, _id: Text, club: Club) {
    @invitation_code.add_unique(club.invitation_code)
  }
}

pub data Membership { joined_at: Moment }

pub data MembershipIndexes { reader: store.Index<Text> }

pub MembershipIndexes is store.Indexes<(Text, Text), Membership> {
  fn add_keys(edit self, key: (Text, Text), _membership: Membership) { @reader.add(key.1) }
}
