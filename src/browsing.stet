// What a developer can ask for. Each call takes a Developer, which only `sign_in` can make.
import format
import json { Json }
import net
import server/auth_throttle
import server/config
import server/store
import ./counts { Tally }
import ./rejection { Rejection }
import ./signature { GroupId }
import ./state { database, State }
import ./summary { Label }

const page_size = 100

pub type Developer { pub readonly name: Text }

pub fn sign_in(socket: net.Conn, token: Str, tokens: config.Tokens) -> Developer fails Rejection {
  match auth_throttle.verify_token_text(socket, token, tokens) {
    :valid(name) => Developer { name }
    :invalid => fail Rejection.denied
    :try_later => fail Rejection.busy
  }
}

// `next` is the cursor for the following page, if there is one.
pub data Listing<T: Owned> { items: List<T>, next: Text? }
pub Listing<T: Json> is Json

pub data GroupLine is Json { group: GroupId, functions: List<Text>, tally: format.Flat<Tally> }
pub data BuildLine is Json { version: Label, platform: Label, tally: format.Flat<Tally> }

// Lists the groups, with the most crashes first.
pub fn list_groups(_developer: Developer, cursor: Str) -> Listing<GroupLine> {
  store.read_state(database.state(), state => {
    page = state.counts.groups
      .all_by(it => it.crashes)
      .reversed()
      .page(cursor, page_size, (id, group) => {
        GroupLine {
          group: id,
          functions: group.signature.functions,
          tally: format.Flat(group.tally),
        }
      })

    Listing { items: page.items, next: page.next }
  })
}

pub fn list_builds(_developer: Developer, group: GroupId, cursor: Str) -> Listing<BuildLine> {
  store.read_state(database.state(), state => {
    state.counts.check_has_group(group)
    page = state.counts.builds.all().under(group).page(cursor, page_size, ((_, build), tally) => {
      BuildLine { version: build.version, platform: build.platform, tally: format.Flat(tally) }
    })

    Listing { items: page.items, next: page.next }
  })
}
