// One post in a discussion.
import avatar { Avatar }
import widgets/relative_time { RelativeTime }
import ../../src/posts { ShownPost }
import ./layout { RoleBadge }

pub view PostCard(post: ShownPost) {
  <article class="card post" id="post-{post.position}">
    <header>
      <Avatar name={post.author}/>
      <p class="byline">
        <strong>{post.author}</strong>
        <RoleBadge role={post.author_role}/>
        <RelativeTime at={post.written_at} is_past={true}/>
      </p>
    </header>
    <p class="body">{post.writing.body}</p>
  </article>
}
