// The tables, and the rules that the database keeps whichever route writes to them. The steps below
// are a history, and this guide is what they come to. Search for a rule's name to find its step.
//
// ## The tables today
//
//   account           id, name, role, token_hash
//   passage           id, title, text, is_locked
//   question          id, passage_id, stem, choices, key, is_locked, is_withdrawn, merged_into,
//                     pairing
//   paper             id, title, boundaries, is_taken, is_open
//   item              paper_id, number, question_id, choice_order
//   script            id, paper_id, picks, candidate, nfc_name, spelling_number
//   former_name       script_id, id, candidate, last_correction_id, last_publication_id
//   mark              script_id, version, marks, out_of, grade, is_held, earned_grade,
//                     correction_id, marked_at
//   correction        id, question_id, change, previous_key, reason, made_by, made_at
//   touched_paper     correction_id, paper_id, title, effect, numbers, candidates, held
//   publication       id, paper_id, made_by, made_at
//   published_result  publication_id, script_id, previous_grade, grade
//
// An item is a question's place on a paper. A script's current mark is the one with the highest
// version, and candidates.stet explains its three columns for a name. A touched_paper is one
// paper's part of a correction's report. The server's library keeps a few tables of its own.
//
// ## The rules in force
//
// - No row can be deleted, apart from an account or a future paper's item (*_is_never_deleted).
// - No item, mark, correction, touched paper, publication, published result or former name can be
//   updated (*_is_never_updated).
// - A question's key is one of its choices (key_is_a_choice), and a lock fixes its wording or a
//   passage's for good (locked_wording_is_final, locked_passage_is_final).
// - A paper has each question once, with all of its choices (once_on_a_paper,
//   item_orders_every_choice). A future one has only questions that are still in the bank
//   (future_paper_has_none_withdrawn, future_paper_has_none_merged).
// - Taking a paper fixes it (taking_a_paper_locks_its_wording, taken_paper_gains_no_item,
//   taken_paper_loses_no_item). Only then can it be opened, which is its last change
//   (open_paper_is_taken, taken_paper_can_only_be_opened).
// - A script is for an open paper (script_needs_an_open_paper), and a candidate who has one there
//   can't be given another (one_script_each, script_has_an_nfc_name, name_keeps_a_first_script).
// - Only a script's name can change, and the old one is noted (script_only_changes_its_name,
//   keep_former_name).
// - A withdrawal, a merge or a locked question's new key needs a stored correction
//   (withdrawal_needs_a_correction, merge_needs_a_correction, locked_key_needs_a_correction). The
//   first two can't be undone (withdrawal_is_final, merge_is_final).
// - A duplicate keeps in step with its survivor, which is locked along with its passage
//   (duplicate_follows_survivor, merge_locks_the_survivors_passage).
// - A correction reaches every paper and script, and its report can't grow later
//   (correction_lists_every_paper, new_key_rescores_every_script, past_correction_gains_no_paper).
// - A publication can't grow later, and no new mark has a lower grade than it gave
//   (past_publication_gains_no_result, published_grade_is_never_lowered).
//
// ## Steps that later ones replace
//
// - taken_paper_is_final is dropped, in favor of taken_paper_can_only_be_opened.
// - script_is_never_updated and script_only_gains_its_nfc_name are dropped, in favor of
//   script_only_changes_its_name.
// - add_nfc_names makes one_script_each again on other columns, and token_is_not_a_key makes the
//   unique index of token_hash again as a partial one.
import server/db
import server/db_rules
import server/idempotency_sql

pub type Migrations {}

// At startup the server runs any of these that it hasn't run before. To change a table, add a step
// at the end, and bring the guide above up to date. Never edit a step that has run.
pub Migrations is db.Schema {
  steps = [
    // Another app has another id, so neither starts on the other's database.
    db.app_id("d3f7460d3e0e687a"),
    idempotency_sql.create_table,
    db.step(
      "create_account",
      """
        create table account (
          id bigserial primary key,
          name text not null,
          role text not null,
          token_hash bytea unique);
        insert into account (name, role) values ('admin', 'chief')
        """,
    ),
    db.step(
      "create_passage",
      "create table passage (id bigserial primary key, title text not null, text text not null)",
    ),
    db.step(
      "create_question",
      """
        create table question (
          id bigserial primary key,
          passage_id bigint references passage,
          stem text not null,
          choices text[] not null,
          key bigint not null,
          constraint key_is_a_choice check (key between 1 and cardinality(choices)));
        create index question_by_passage on question (passage_id, id)
        """,
    ),
    db.step(
      "create_paper",
      """
        create table paper (
          id bigserial primary key,
          title text not null,
          is_taken boolean not null default false,
          boundaries jsonb not null);
        create table item (
          paper_id bigint not null references paper,
          number bigint not null,
          question_id bigint not null references question,
          choice_order bigint[] not null,
          primary key (paper_id, number),
          constraint once_on_a_paper unique (question_id, paper_id))
        """,
    ),
    db_rules.always(
      "item_orders_every_choice",
      "item",
      """
        cardinality(choice_order)
          = (select cardinality(choices) from question where question.id = item.question_id)
        """,
      message: "A question has to keep its number of choices while it's on a paper.",
    ),
    db.step(
      "add_locks",
      """
        alter table passage add is_locked boolean not null default false;
        alter table question add is_locked boolean not null default false
        """,
    ),
    db_rules.on_update("locked_passage_is_final", "passage", "not old.is_locked"),
    db_rules.on_update(
      "locked_wording_is_final",
      "question",
      """
        not old.is_locked or (new.is_locked and new.stem = old.stem and new.choices = old.choices
          and new.passage_id is not distinct from old.passage_id)
        """,
    ),
    db_rules.on_update("taken_paper_is_final", "paper", "not old.is_taken"),
    db_rules.on_update("item_is_never_updated", "item", "false"),
    db_rules.on_insert(
      "taken_paper_gains_no_item",
      "item",
      "not exists (select 1 from paper where paper.id = new.paper_id and paper.is_taken)",
    ),
    db_rules.on_delete(
      "taken_paper_loses_no_item",
      "item",
      "not exists (select 1 from paper where paper.id = old.paper_id and paper.is_taken)",
    ),
    // A script's picks are in the order of its paper's questions. Each is a choice's number, as the
    // question's author wrote it, or null for a blank.
    db.step(
      "create_script",
      """
        create table script (
          id bigserial primary key,
          paper_id bigint not null references paper,
          candidate text not null,
          picks bigint[] not null,
          constraint one_script_each unique (paper_id, candidate));
        create index script_by_paper on script (paper_id, id);
        create table mark (
          script_id bigint not null references script,
          version bigint not null default 1,
          marks bigint not null,
          out_of bigint not null,
          grade text,
          marked_at timestamptz not null default now(),
          primary key (script_id, version))
        """,
    ),
    db_rules.on_update("script_is_never_updated", "script", "false"),
    db_rules.on_delete("script_is_never_deleted", "script", "false"),
    db_rules.on_update("mark_is_never_updated", "mark", "false"),
    db_rules.on_delete("mark_is_never_deleted", "mark", "false"),
    db.step(
      "add_withdrawal",
      "alter table question add is_withdrawn boolean not null default false",
    ),
    db.step(
      "create_correction",
      """
        create table correction (
          id bigserial primary key,
          question_id bigint not null references question,
          change jsonb not null,
          previous_key bigint not null,
          reason text not null,
          made_by bigint not null references account,
          made_at timestamptz not null default now());
        alter table mark add correction_id bigint references correction
        """,
    ),
    db_rules.always(
      "future_paper_has_none_withdrawn",
      "item",
      """
        exists (select 1 from paper where paper.id = item.paper_id and paper.is_taken)
          or not (select is_withdrawn from question where question.id = item.question_id)
        """,
    ),
    db.step(
      "create_touched_paper",
      """
        create table touched_paper (
          correction_id bigint not null references correction,
          paper_id bigint not null references paper,
          title text not null,
          effect text not null,
          numbers bigint[] not null,
          candidates bigint not null,
          primary key (correction_id, paper_id));
        create index correction_by_question on correction (question_id, id)
        """,
    ),
    db.step(
      "add_merges",
      """
        alter table question add merged_into bigint references question, add pairing bigint[];
        create index question_by_survivor on question (merged_into)
        """,
    ),
    db_rules.always(
      "duplicate_follows_survivor",
      "question",
      """
        merged_into is null or (is_locked and exists (
          select 1 from question survivor
          where survivor.id = question.merged_into
            and survivor.merged_into is null and survivor.is_locked
            and survivor.is_withdrawn = question.is_withdrawn
            and survivor.key = question.pairing[question.key::int]
            and cardinality(survivor.choices) = cardinality(question.choices)
            and cardinality(question.pairing) = cardinality(question.choices)
            and question.pairing
              @> array(select generate_series(1, cardinality(survivor.choices)::bigint))))
        """,
    ),
    db_rules.always(
      "future_paper_has_none_merged",
      "item",
      """
        exists (select 1 from paper where paper.id = item.paper_id and paper.is_taken)
          or (select merged_into from question where question.id = item.question_id) is null
        """,
    ),
    db_rules.on_update("correction_is_never_updated", "correction", "false"),
    db_rules.on_delete("correction_is_never_deleted", "correction", "false"),
    db_rules.on_update("touched_paper_is_never_updated", "touched_paper", "false"),
    db_rules.on_delete("touched_paper_is_never_deleted", "touched_paper", "false"),
    // This is a plain trigger, since a rule can't ask which transaction added a row. That's its
    // xmin, unless it was added in a savepoint. 23R01 is the code that a broken rule fails with.
    db.step(
      "past_correction_gains_no_paper",
      """
        create function past_correction_gains_no_paper() returns trigger
        language plpgsql set search_path from current as $$
        begin
          if not exists (select 1 from correction
            where correction.id = new.correction_id and correction.xmin = pg_current_xact_id()::xid)
          then
            raise 'the transaction would break the rule %', tg_name
              using errcode = '23R01', constraint = tg_name;
          end if;
          return null;
        end $$;
        create trigger past_correction_gains_no_paper after insert on touched_paper
          for each row execute function past_correction_gains_no_paper()
        """,
    ),
    db_rules.on_insert(
      "correction_lists_every_paper",
      "correction",
      """
        not exists (select 1 from question join item on item.question_id = question.id
          where (question.id = new.question_id or question.merged_into = new.question_id)
            and not exists (select 1 from touched_paper
              where touched_paper.correction_id = new.id and touched_paper.paper_id = item.paper_id))
        """,
    ),
    // These three leave out a duplicate that's already merged, since it has to follow its survivor.
    db_rules.on_update(
      "locked_key_needs_a_correction",
      "question",
      """
        new.key = old.key or not old.is_locked or old.merged_into is not null
          or new.key = (select (correction.change ->> 'key')::bigint from correction
            where correction.question_id = new.id order by correction.id desc limit 1)
        """,
    ),
    db_rules.on_update(
      "withdrawal_needs_a_correction",
      "question",
      """
        old.is_withdrawn or not new.is_withdrawn or old.merged_into is not null
          or exists (select 1 from correction
            where correction.question_id = new.id and correction.change ->> 'kind' = 'withdraw')
        """,
    ),
    db_rules.on_update(
      "merge_needs_a_correction",
      "question",
      """
        new.merged_into is null or old.merged_into is not null
          or exists (select 1 from correction
            where correction.question_id = new.id
              and (correction.change ->> 'into')::bigint = new.merged_into
              and correction.change -> 'pairing' = to_jsonb(new.pairing))
        """,
    ),
    db_rules.on_update(
      "withdrawal_is_final",
      "question",
      "not old.is_withdrawn or (new.is_withdrawn and new.key = old.key)",
    ),
    // A duplicate only moves on with its survivor, and each choice then follows its partner.
    db_rules.on_update(
      "merge_is_final",
      "question",
      """
        old.merged_into is null or (new.merged_into = old.merged_into and new.pairing = old.pairing)
          or exists (select 1 from question survivor
            where survivor.id = old.merged_into and survivor.merged_into = new.merged_into
              and new.pairing = array(select survivor.pairing[unnest(old.pairing)::int]))
        """,
    ),
    // After a new key or a withdrawal, every script that had the question has to have its latest
    // marks from that correction. Each paper's first 100 are also counted again from their picks,
    // which catches a rescoring by the old keys. Counting them all would add a third to its time.
    //
    // It's a plain trigger because a rule would note each script and mark that's added, which slows
    // loads and corrections by a quarter. It takes the writers' lock (turns.stet), so that no load
    // is under way.
    db.step(
      "new_key_rescores_every_script",
      """
        create function new_key_rescores_every_script() returns trigger
        language plpgsql set search_path from current as $$
        declare
          latest_correction bigint;
          scheme record;
        begin
          perform pg_advisory_xact_lock(hashtext(current_schema() || ' bank'));
          select max(id) into latest_correction from correction
          where question_id = coalesce(old.merged_into, old.id);

          for scheme in
            select item.paper_id, count(*) filter (where not question.is_withdrawn) as out_of,
              array_agg(case when not question.is_withdrawn then question.key end
                order by item.number) as keys
            from item used join item on item.paper_id = used.paper_id
            join question on question.id = item.question_id
            where used.question_id = new.id group by item.paper_id
          loop
            if exists (
              select 1 from script where script.paper_id = scheme.paper_id and (
                select mark.correction_id >= latest_correction from mark
                where mark.script_id = script.id order by mark.version desc limit 1) is not true
            ) or exists (
              select 1 from (
                select id, picks from script where paper_id = scheme.paper_id order by id limit 100
              ) sample
              where (
                select array[mark.marks, mark.out_of] from mark
                where mark.script_id = sample.id order by mark.version desc limit 1
              ) <> (
                select array[count(*), scheme.out_of]
                from unnest(sample.picks, scheme.keys) answer (pick, key) where pick = key)
            ) then
              raise 'the transaction would break the rule %', tg_name
                using errcode = '23R01', constraint = tg_name;
            end if;
          end loop;
          return null;
        end $$;
        create constraint trigger new_key_rescores_every_script after update on question
          deferrable initially deferred for each row
          when (new.key <> old.key or new.is_withdrawn <> old.is_withdrawn)
          execute function new_key_rescores_every_script()
        """,
    ),
    db_rules.on_update(
      "taking_a_paper_locks_its_wording",
      "paper",
      """
        not new.is_taken or not exists (
          select 1 from item join question on question.id = item.question_id
          where item.paper_id = new.id and (not question.is_locked or exists (
            select 1 from passage where passage.id = question.passage_id and not passage.is_locked)))
        """,
    ),
    // Otherwise a row could escape the rules on updates, by being deleted and added again.
    db_rules.on_delete("paper_is_never_deleted", "paper", "false"),
    db_rules.on_delete("question_is_never_deleted", "question", "false"),
    db_rules.on_delete("passage_is_never_deleted", "passage", "false"),
    // The papers that were taken before this step are open. An older build would show scorers the
    // later ones too, so it mustn't start.
    db.step(
      "add_opening",
      """
        alter table paper add is_open boolean not null default true;
        alter table paper alter is_open set default false;
        update paper set is_open = false where not is_taken
        """,
    ).block_rollback(),
    db.step(
      "open_paper_is_taken",
      "alter table paper add constraint open_paper_is_taken check (is_taken or not is_open)",
    ),
    db_rules.on_update(
      "taken_paper_can_only_be_opened",
      "paper",
      """
        not old.is_taken or (not old.is_open and new.is_open and new.is_taken
          and new.id = old.id and new.title = old.title and new.boundaries = old.boundaries)
        """,
    ),
    db_rules.drop("taken_paper_is_final"),
    // It's a plain trigger so that it runs once for a batch, where a rule would for each script.
    db.step(
      "script_needs_an_open_paper",
      """
        create function script_needs_an_open_paper() returns trigger
        language plpgsql set search_path from current as $$
        begin
          if exists (select 1 from paper where id in (select paper_id from added) and not is_open)
          then
            raise 'the transaction would break the rule %', tg_name
              using errcode = '23R01', constraint = tg_name;
          end if;
          return null;
        end $$;
        create trigger script_needs_an_open_paper after insert on script
          referencing new table as added execute function script_needs_an_open_paper()
        """,
    ),
    // Earlier scripts get their nfc_name from upgrade.stet. A candidate may have several of those,
    // which it numbers. Every later script is number 1, so that it clashes with the first.
    db.step(
      "add_nfc_names",
      """
        alter table script add nfc_name text, add spelling_number bigint not null default 1,
          add constraint script_has_an_nfc_name check (nfc_name is not null) not valid,
          drop constraint one_script_each,
          add constraint one_script_each unique (paper_id, nfc_name, spelling_number);
        create index script_without_nfc_name on script (id) where nfc_name is null
        """,
    ).block_rollback(),
    db_rules.on_update(
      "script_only_gains_its_nfc_name",
      "script",
      """
        old.nfc_name is null and new.id = old.id and new.paper_id = old.paper_id
          and new.candidate = old.candidate and new.picks = old.picks
        """,
    ),
    db_rules.drop("script_is_never_updated"),
    // An older build would lower published grades, so it mustn't start.
    db.step(
      "create_publication",
      """
        create table publication (
          id bigserial primary key,
          paper_id bigint not null references paper,
          made_by bigint not null references account,
          made_at timestamptz not null default now());
        create index publication_by_paper on publication (paper_id, id);
        create table published_result (
          publication_id bigint not null references publication,
          script_id bigint not null references script,
          previous_grade text,
          grade text not null,
          primary key (script_id, publication_id));
        create index result_by_publication on published_result (publication_id)
        """,
    ).block_rollback(),
    db.step(
      "add_held_marks",
      "alter table mark add is_held boolean not null default false, add earned_grade text",
    ),
    db.step("add_held_counts", "alter table touched_paper add held bigint"),
    db_rules.on_update("publication_is_never_updated", "publication", "false"),
    db_rules.on_delete("publication_is_never_deleted", "publication", "false"),
    db_rules.on_update("published_result_is_never_updated", "published_result", "false"),
    db_rules.on_delete("published_result_is_never_deleted", "published_result", "false"),
    // It goes by xmin, as past_correction_gains_no_paper does, and runs once for a batch.
    db.step(
      "past_publication_gains_no_result",
      """
        create function past_publication_gains_no_result() returns trigger
        language plpgsql set search_path from current as $$
        begin
          if exists (select 1 from publication
            where id in (select publication_id from added) and not xmin = pg_current_xact_id()::xid)
          then
            raise 'the transaction would break the rule %', tg_name
              using errcode = '23R01', constraint = tg_name;
          end if;
          return null;
        end $$;
        create trigger past_publication_gains_no_result after insert on published_result
          referencing new table as added execute function past_publication_gains_no_result()
        """,
    ),
    // This also stops an older build that's still serving. It runs once for a batch, and looks up
    // the boundaries once for each pair of grades. A script's first marks can't have been
    // published.
    db.step(
      "published_grade_is_never_lowered",
      """
        create function published_grade_is_never_lowered() returns trigger
        language plpgsql set search_path from current as $$
        begin
          if exists (
            select 1 from (
              select distinct told.publication_id, told.grade as told, added.grade as given
              from added cross join lateral (
                select publication_id, grade from published_result where script_id = added.script_id
                order by publication_id desc limit 1) told
              where added.version > 1 and added.grade is distinct from told.grade
            ) moved
            where (
              select max(percent) filter (where grade = moved.given)
                > max(percent) filter (where grade = moved.told)
              from publication join paper on paper.id = publication.paper_id,
                jsonb_to_recordset(paper.boundaries) boundary (grade text, percent bigint)
              where publication.id = moved.publication_id) is not true
          ) then
            raise 'the transaction would break the rule %', tg_name
              using errcode = '23R01', constraint = tg_name;
          end if;
          return null;
        end $$;
        create trigger published_grade_is_never_lowered after insert on mark
          referencing new table as added execute function published_grade_is_never_lowered()
        """,
    ),
    // Reports and publications keep the names that they were made with. So whatever renames a
    // script, this notes its old name, with the last correction and publication that could show it.
    // It takes the writers' lock (turns.stet), so that neither is under way.
    //
    // An older build would show the new name in them, so it mustn't start.
    db.step(
      "create_former_name",
      """
        create table former_name (
          script_id bigint not null references script,
          id bigserial,
          candidate text not null,
          last_correction_id bigint references correction,
          last_publication_id bigint references publication,
          primary key (script_id, id));
        create function keep_former_name() returns trigger
        language plpgsql set search_path from current as $$
        begin
          perform pg_advisory_xact_lock(hashtext(current_schema() || ' bank'));
          insert into former_name (script_id, candidate, last_correction_id, last_publication_id)
          values (
            old.id, old.candidate, (select max(id) from correction), (select max(id) from publication));
          return new;
        end $$;
        create trigger keep_former_name before update on script
          for each row when (new.candidate <> old.candidate) execute function keep_former_name()
        """,
    ).block_rollback(),
    db_rules.on_update("former_name_is_never_updated", "former_name", "false"),
    db_rules.on_delete("former_name_is_never_deleted", "former_name", "false"),
    // Once it's upgraded, a script can only become number 1, so a new name clashes as in a load.
    db_rules.on_update(
      "script_only_changes_its_name",
      "script",
      """
        new.id = old.id and new.paper_id = old.paper_id and new.picks = old.picks
          and case when old.nfc_name is null then new.candidate = old.candidate
            else new.spelling_number = 1
              and (new.nfc_name = old.nfc_name or new.candidate <> old.candidate) end
        """,
    ),
    db_rules.drop("script_only_gains_its_nfc_name"),
    // Otherwise a name whose first script was renamed could be loaded again beside its others. It's
    // a plain trigger because a rule would also note each script that's loaded.
    db.step(
      "name_keeps_a_first_script",
      """
        create function name_keeps_a_first_script() returns trigger
        language plpgsql set search_path from current as $$
        begin
          if (select min(spelling_number) from script
            where paper_id = old.paper_id and nfc_name = old.nfc_name) > 1
          then
            raise 'the transaction would break the rule %', tg_name
              using errcode = '23R01', constraint = tg_name;
          end if;
          return null;
        end $$;
        create constraint trigger name_keeps_a_first_script after update on script
          deferrable initially deferred for each row when (new.nfc_name <> old.nfc_name)
          execute function name_keeps_a_first_script()
        """,
    ),
    // The survivor itself is locked by duplicate_follows_survivor, and no lock can be undone.
    db_rules.on_insert(
      "merge_locks_the_survivors_passage",
      "correction",
      """
        not exists (select 1 from question join passage on passage.id = question.passage_id
          where question.id = (new.change ->> 'into')::bigint and not passage.is_locked)
        """,
    ),
    // It goes by the corrections, since merged_into skips a survivor that was merged in its turn.
    db.step(
      "lock_past_survivors_passages",
      """
        update passage set is_locked = true
        where not is_locked and id in (
          select question.passage_id
          from correction join question on question.id = (correction.change ->> 'into')::bigint)
        """,
    ),
    // A correction or a publication locks the keys of the account in its made_by until it commits.
    // Postgres counts any column with a unique index as a key, unless the index is partial.
    db.step(
      "token_is_not_a_key",
      """
        alter table account drop constraint account_token_hash_key;
        create unique index account_token_hash_key on account (token_hash) where token_hash is not null
        """,
    ),
  ]
}
