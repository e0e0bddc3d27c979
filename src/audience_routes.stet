// Exporting a topic's audience, with the evidence for every address.
import csv
import error
import json { Json }
import server/http { Request }
import server/sheets
import server/verbs { Verbs }
import ./access { Marketer }
import ./audiences
import ./cursors { AddressPaging }
import ./replies { Evidence }
import ./state { database, State }

pub fn add_routes(edit router: http.Router<Text>) {
  router.read("GET /audiences/:topic", list)

  // A stream's CPU time starts again only when it sends something, and a small audience may take a
  // walk over the whole history to find. Other requests are served meanwhile.
  router.with(
    http.Options { cpu: 60s },
    group => group.stream("GET /audiences/:topic/csv", download),
  )
}

data MemberReply is Json {
  address: Text,
  sign_up: Evidence,
  overridden_opt_out: Evidence?,
  except: List<Text>,
}

data AudiencePage is Json { topic: Text, revision: Int, audience: List<MemberReply>, next: Text? }

fn read_page(state: State, topic: Str, from: Str?, limit: Int) -> AudiencePage {
  if not state.has_topic(topic) { fail error.not_found() }
  page = audiences.page(state, topic, cursors.resume(state, from), limit)
  audience = page.members.map(member => MemberReply {
    address: member.address,
    sign_up: replies.evidence(state, member.sign_up),
    overridden_opt_out: member.overridden.map(opt_out => replies.evidence(state, opt_out)),
    except: member.except,
  })

  next = page.resume_after.map(last => cursors.next(state, last))
  AudiencePage { topic, revision: state.revision, audience, next }
}

fn list(_: Marketer, request: Request, topic: Str, paging: AddressPaging) -> AudiencePage {
  database.read(request, state => read_page(state, topic, paging.from, paging.limit))
}

const members_per_chunk = 1_000

// Each chunk is a read of its own, so a slow client doesn't hold the store. If the history changes
// on the way, the download breaks off, and doesn't look complete.
fn download(_: Marketer, edit out: http.Stream, request: Request, topic: Str) {
  var page = database.read(request, state => read_page(state, topic, none, members_per_chunk))
  var sheet = csv.Writer.for_people(',')
  write_header(edit sheet)

  file = http.bytes(200, sheets.content_type, []).as_attachment("{topic}-{page.revision}.csv")
  out.send_with(file, to => {
    loop {
      for member in page.audience { write_member(edit sheet, member) }
      to.add_now(sheet.take_text())
      next = page.next else break
      page = database.read(request, state => read_page(state, topic, next, members_per_chunk))
    }
  })
}

const evidence_columns = [
  "topic", "when", "zone", "source", "batch", "line", "uploaded_by", "accepted_by",
]

fn write_header(edit sheet: csv.Writer) {
  sheet.write_cell("address")
  sheet.write_cell("except")
  for kind in ["sign_up", "overridden_opt_out"] {
    for column in evidence_columns { sheet.write_cell("{kind}_{column}") }
  }

  sheet.end_row()
}

fn write_member(edit sheet: csv.Writer, member: MemberReply) {
  sheet.write_cell(replies.address_cell(member.address))
  sheet.write_cell(member.except.join(" "))
  write_evidence(edit sheet, member.sign_up)
  match member.overridden_opt_out {
    some(opt_out) => write_evidence(edit sheet, opt_out)
    none => for _ in evidence_columns { sheet.write_cell("") }
  }

  sheet.end_row()
}

fn write_evidence(edit sheet: csv.Writer, evidence: Evidence) {
  Evidence { topic, when, zone, source, batch, line, uploaded_by, .. } = evidence
  for cell in [topic[..], when, zone, source, batch] { sheet.write_cell(cell) }
  sheet.write_cell("{line}")
  sheet.write_cell(uploaded_by)
  sheet.write_cell(evidence.accepted_by else panic("an audience comes from accepted batches"))
}
